import ./report { Content }

// Returns a log of these reports, each given with its author.
fn log_of(reports: [(NodeId, Content)]) -> List<Report> {
  List.filled_by(reports.size, index => {
    (author, content) = reports[index]
    number = reports[..index].count(earlier => earlier.0 == author)
    Report { author, number, stamp: index + 1, content: Frozen.of(content) }
  })
}

test "rows go by the time made, and ties by their order in the log" {
  log = log_of([
    (1, :original(9s, "foul")),
    (0, :original(9s, "card")),
    (1, :original(9s, "appeal")),
    (1, :original(2s, "goal")),
  ])

  expect compile(log).rows.map(row => row.text) == ["goal", "foul", "card", "appeal"]
}

test "large counts have commas, like the summary's count of reports" {
  rows = List.filled(1200, Row { made_at: 0s, author: 0, text: "foul" })
  expect Record { rows, withdrawn_count: 1000 }.describe(true, ["ann"]).lines()[0]
    == "Final record: 1,200 standing, 1,000 withdrawn."
}

const goal = Reference { author: 0, made_at: 1s }

test "the latest amendment gives the text, and only to the report that it names" {
  log = log_of([
    (0, :original(1s, "goal")),
    (1, :original(1s, "same time")),
    (0, :original(2s, "same author")),
    (2, :amendment(3s, goal, "own goal")),
    (1, :amendment(4s, goal, "header")),
  ])

  expect compile(log).rows == [
    Row { made_at: 1s, author: 0, amended_by: 1, text: "header" },
    Row { made_at: 1s, author: 1, text: "same time" },
    Row { made_at: 2s, author: 0, text: "same author" },
  ]
}

test "amendments go by the time made, and ties by their order in the log" {
  times = List.filled_by(4, _ => each(1s, 1001ms, 9999999999m))
  var reports: List<(NodeId, Content)> = [(0, :original(1s, "goal"))]
  for author, at in times { reports.push((author, :amendment(at, goal, "by {author}"))) }

  winner = times.find_last_where(at => at == times.max()) else panic("one time is the latest")
  expect compile(log_of(reports)).rows
    == [Row { made_at: 1s, author: 0, amended_by: winner, text: "by {winner}" }]
}

test "a withdrawal is final, and counts once" {
  log = log_of([
    (0, :original(1s, "goal")),
    (1, :amendment(2s, goal, "own goal")),
    (1, :withdrawal(goal)),
    (0, :withdrawal(goal)),
    (0, :amendment(9s, goal, "header")),
  ])

  expect compile(log) == Record { rows: [], withdrawn_count: 1 }
}
