// The match record: what every device has released, as corrected, in order of match time.
import unicode
import ./cluster { Cluster }
import ./match_time
import ./report { NodeId, Reference, Report }

pub data Row { made_at: Duration, author: NodeId, amended_by: NodeId? = none, text: Text }
pub data Record { rows: List<Row>, withdrawn_count: Int }

data Amendment { made_at: Duration, author: NodeId, text: Text }

pub fn Record.new(cluster: Cluster) -> Record {
  claim result.is_record_of(cluster.common_log())

  compile(cluster.common_log())
}

// The rows are just those of the originals that stand, by time and then in the order of the log.
pub spec fn Record.is_record_of(self, log: [Report]) -> Bool {
  standing = log.filter_map(report => row_for(report, log))
  @rows.sorted((a, b) => a.made_at < b.made_at)
    and keeps_ties(@rows, standing, (a, b) => a.made_at < b.made_at)
    and @withdrawn_count == log.count(report => is_withdrawn(report, log))
}

spec fn is_withdrawn(report: Report, log: [Report]) -> Bool {
  any other in log {
    other.content is :withdrawal(target) and report.is_named_by(target)
  }
}

spec fn row_for(report: Report, log: [Report]) -> Row? {
  :original(made_at, text) = report.content else return none
  if is_withdrawn(report, log) { return none }
  author = report.author
  match latest_amendment(Reference { author, made_at }, log) {
    some(latest) => Row { made_at, author, amended_by: latest.author, text: latest.text }
    none => Row { made_at, author, text }
  }
}

spec fn as_amendment_of(original: Reference, report: Report) -> Amendment? {
  :amendment(made_at, target, text) = report.content else return none
  if target == original { Amendment { made_at, author: report.author, text } } else { none }
}

// The amendment that was made last. Of several made at that time, it's the last in the log.
spec fn latest_amendment(original: Reference, log: [Report]) -> Amendment? {
  claim result is none or any report in log { as_amendment_of(original, report) == result }
  claim every report in log {
    if as_amendment_of(original, report) is some(other) {
      result is some(latest) and other.made_at <= latest.made_at
    }
  }

  last = try log.last()
  before = latest_amendment(original, log[..log.size - 1])
  amendment = as_amendment_of(original, last) else return before
  if before is some(other) and other.made_at > amendment.made_at { before } else { amendment }
}

fn compile(log: [Report]) -> Record {
  claim result.is_record_of(log)

  // No incident goes missing or counts twice, and no correction counts as one.
  claim result.rows.size + result.withdrawn_count
    == log.count(report => report.content is :original(_, _))

  // Nothing brings back a report that was withdrawn.
  claim every row in result.rows {
    every report in log {
      report.content.value != :withdrawal(Reference { author: row.author, made_at: row.made_at })
    }
  }

  // An amendment never gives way to words that are older than its own, whenever they were filed.
  claim every row in result.rows {
    original = Reference { author: row.author, made_at: row.made_at }
    every report in log {
      if as_amendment_of(original, report) is some(amendment) {
        any other in log {
          as_amendment_of(original, other) is some(shown)
            and shown.text == row.text
            and shown.author == row.amended_by
            and shown.made_at >= amendment.made_at
        }
      }
    }
  }

  var latest_amendments = Map<Reference, Amendment>(), withdrawn = Set<Reference>()
  for index, report in log {
    invariant every target: Reference {
      latest_amendments.get(target) == latest_amendment(target, log[..index])
    }

    invariant every target: Reference {
      withdrawn.has(target)
        == any done in 0..index { log[done].content.value == :withdrawal(target) }
    }

    match report.content {
      :original(_, _) => {}
      :amendment(made_at, target, text) => {
        // A device that has been silent files with a low stamp, so the log isn't in order of time.
        if latest_amendments.get(target) is some(latest) and latest.made_at > made_at { continue }
        latest_amendments[target] = Amendment { made_at, author: report.author, text }
      }
      :withdrawal(target) => withdrawn.add(target)
    }
  }

  var rows = List<Row>(), withdrawn_count = 0
  for index, report in log {
    invariant rows == log[..index].filter_map(done => row_for(done, log))
    invariant withdrawn_count == log[..index].count(done => is_withdrawn(done, log))
    invariant rows.size + withdrawn_count
      == log[..index].count(done => done.content is :original(_, _))

    :original(made_at, text) = report.content else continue
    author = report.author
    reference = Reference { author, made_at }
    if withdrawn.has(reference) {
      withdrawn_count += 1
    } else if latest_amendments.get(reference) is some(latest) {
      rows.push(Row { made_at, author, amended_by: latest.author, text: latest.text })
    } else {
      rows.push(Row { made_at, author, text })
    }
  }

  prove rows == log.filter_map(report => row_for(report, log))
  rows.sort_by(row => row.made_at)
  Record { rows, withdrawn_count }
}

pub fn Record.describe(self, is_final: Bool, names: [Text]) -> Text {
  counts = "{@rows.size.with_commas()} standing, {@withdrawn_count.with_commas()} withdrawn"
  title = "{if is_final { "Final" } else { "Provisional" }} record: {counts}."
  if @rows.is_empty() { return title }

  var cells: List<List<Text>> = [["time", "author", "amended by", "report"]]
  for row in @rows {
    amended_by: Str = if row.amended_by is some(id) { names[id] } else { "-" }
    cells.push([match_time.format(row.made_at), names[row.author], amended_by, row.text])
  }

  "{title}\n{unicode.format_table(cells, []).trim_suffix("\n")}"
}
