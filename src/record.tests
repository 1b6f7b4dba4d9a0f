import ./report { Content }

// Returns a log of these reports, each given with its author.
fn log_of(reports: [(NodeId, Content)]) -> List<Report> {
  List.filled_by(reports.size, index => {
    (author, content) = reports[index]
    number = reports[..index].count(earlier => earlier.0 == author)
    Report { author, number, stamp: index + 1, content }
  })
}

test "rows go by the time made, and ties by their order in the log" {
  log = log_of([
    (1, :original(9s, "foul")),
    (0, :original(9s, "card")),
    (1, :original(9s, "appeal")),
    (1, :original(2s, "goal")),
  ])

  expect compile(log).rows.map(row => row.text) == ["goal", "foul", "card", "appeal"]
}

test "large counts have commas, like the summary's count of reports" {
  rows = List.filled(1200, Row { made_at: 0s, author: 0, text: "foul" })
  expect Record { rows, withdrawn_count: 1000 }.describe(true, ["ann"]).lines()[0]
    == "Final record: 1,200 standing, 1,000 withdrawn."
}
