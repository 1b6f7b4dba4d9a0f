import ./helpers { original }

fn report_by(author: NodeId, number: Size, stamp: Stamp) -> Report {
  Report { author, number, stamp, content: Frozen.of(original("foul")) }
}

test "the clock advances with each event, and passes any stamp that it's shown" {
  var journal = Journal(0, 2)
  expect journal.file(original("foul")).stamp == 1
  journal.witness(10)
  expect journal.file(original("goal"))
    == Report { author: 0, number: 1, stamp: 12, content: Frozen.of(original("goal")) }
  journal.witness(3)
  expect journal.tick() == 14
}

test "a repeat is ignored, and so is a report after a gap" {
  var journal = Journal(0, 2)
  journal.witness(9)
  for number in [1, 0, 0, 2, 1] { journal.accept(report_by(1, number, number + 1)) }
  expect journal.held[1] == [report_by(1, 0, 1), report_by(1, 1, 2)]
}

test "reports line up by stamp and then by author, however they arrived" {
  var journal = Journal(0, 3)
  journal.witness(9)
  for report in [report_by(2, 0, 2), report_by(2, 1, 5), report_by(1, 0, 5)] {
    journal.accept(report)
  }

  while journal.next_in_line() is some(report) { journal.release(report.author) }
  expect journal.log == [report_by(2, 0, 2), report_by(1, 0, 5), report_by(2, 1, 5)]
}
