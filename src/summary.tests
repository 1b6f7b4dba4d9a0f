import ./drawn_matches { DrawnMatch, Line }
import ./faults { Conditions }
import ./record { Record, Row }
import ./report { Content, Reference }
import ./runs { Run }
import ./simulation { Entry }

const names: List<Text> = ["ann", "bob", "cy"]

// What a spectator could work out from a run's timeline, without looking inside any device.
type Spectator {
  filed: List<Report> = [],
  unfiled: List<(NodeId, Content)> = [],
  released: List<(NodeId, Report)> = [],
  is_down: [Bool; 3] = [false; 3],
}

fn Spectator.watch(edit self, entry: Entry) {
  id = entry.device
  match entry.happening {
    :kept(content, _) => @unfiled.push((id, content))
    :filed(report) => {
      @filed.push(report)
      if @unfiled.find((id, report.content)) is some(index) { _ = @unfiled.remove(index) }
    }
    :released(_, report) => @released.push((id, report))
    :crashed | :restarted => @is_down[id] = entry.happening is :crashed
    else => {}
  }
}

// The summary's table of reports, with single spaces between the columns.
fn Spectator.rows(self) -> List<Text> {
  var rows = List<Text>()
  for index, report in @filed.sorted_by(report => (report.stamp, report.author)) {
    count = @released.count(release => release.1 == report)
    (place, by) = if count == 0 {
      (copy "-", copy "nobody")
    } else {
      ("{index + 1}", "{count} of 3")
    }

    text = timeline.describe_content(report.content, names)
    rows.push("{place} {report.stamp} {names[report.author]} {by} {text}")
  }

  rows + @unfiled.sorted_by(note => note.0).map(((id, content)) => {
    "- - {names[id]} not filed {timeline.describe_content(content, names)}"
  })
}

// Works out the record by hand, making each correction as it comes, unless it has been overruled.
// `amended_at` has the script's time for each amendment, by its text.
fn Spectator.record(self, amended_at: Map<Text, Duration>) -> Record {
  var rows = List<Row>(), withdrawn_count = 0
  for (id, report) in @released {
    if id != 0 or @released.count(release => release.1 == report) < 3 { continue }
    at = rows.find_where(row => {
      report.content.target() == Reference { author: row.author, made_at: row.made_at }
    })

    match (report.content, at) {
      (:original(made_at, text), _) => {
        place = rows.count(row => row.made_at <= made_at)
        rows.insert(place, Row { made_at, author: report.author, text })
      }
      (:amendment(_, _, text), some(index)) => {
        if amended_at.get(rows[index].text) is some(shown_at) and shown_at > amended_at[text] {
          continue
        }

        rows[index].text = text
        rows[index].amended_by = report.author
      }
      (:withdrawal(_), some(index)) => {
        _ = rows.remove(index)
        withdrawn_count += 1
      }
      else => {}
    }
  }

  Record { rows, withdrawn_count }
}

test "wherever a run is cut off, its summary and its record agree with its timeline" (
  lines: List<Line>,
  seed: u64,
  overtime_ms: u8,
) {
  kick_off = Line { ticks: 0, official: :cy, verb: :report }
  reporting_lines = lines.map(line => Line { ..line, reports_too: true })
  DrawnMatch { text, made_count, amended_at } = DrawnMatch([kick_off] + reporting_lines, :fast)
  conditions = Conditions { loss: 10.0, repeat: 10.0, delay: 20ms, crash: 15.0, downtime: 300ms }
  overtime = (1 + 4 * Int(overtime_ms)) * 1ms
  Run { simulation: run, entries } = Run(text, conditions, seed, overtime)
  var spectator = Spectator {}
  for entry in entries { spectator.watch(entry) }

  shown = describe(run, Tally(shows_double_taps: false), names)
    .lines()
    .map(line => line.words().list().join(" "))
  expect shown.filter(line => line.contains("incident") or line.contains("withdraws"))
    == spectator.rows()

  expect Record(run.cluster) == spectator.record(amended_at)

  is_finished = spectator.released.size == 3 * made_count
  expect run.is_complete() == is_finished and blame.culprits(run).is_empty() == is_finished
  if is_finished { return }
  for id, name in names {
    start = "{name} released {spectator.released.count(release => release.0 == id)} "
    row = shown.first_where(line => line.starts_with(start)) else panic("each device has a row")
    expect (row == "{start}is down") == spectator.is_down[id]
  }
}
