// Puts the end of a run into words: the agreed log, what's still waiting, and who is holding it up.
import unicode
import ./blame
import ./match_time
import ./report { NodeId, Report }
import ./simulation { Simulation }
import ./tally { Tally }
import ./timeline

pub fn describe(run: Simulation, tally: Tally, names: [Text]) -> Text {
  var text = "The run ended at {match_time.format(run.now)}.\n{tally.describe()}\n\n"
  rows = report_rows(run, names)
  if not rows.is_empty() {
    heading: List<Text> = ["#", "stamp", "author", "released by", "report"]
    text.add("{unicode.format_table([heading] + rows, [:right, :right])}\n")
  }

  if run.is_complete() {
    text.add("Every device released the same {filed_count(run).with_noun("report", "reports")}.")
  } else {
    states = List.filled_by(names.size, id => device_row(run, id, names))
    text.add("{unicode.format_table(states, [])}\n")
    blamed = blame.culprits(run).map(id => {
      timeline.describe_culprit(names[id], run.devices[id].status(run.now))
    })

    text.add("Held up by {blamed.join(", ")}.")
  }

  text
}

fn filed_count(run: Simulation) -> Int {
  run.cluster.nodes.sum(node => node.journal.held[node.journal.owner].size)
}

// Lists the released reports, then those that wait, and then those that were never filed. The
// longest log stands for them all, since the others are proved to be the start of it.
fn report_rows(run: Simulation, names: [Text]) -> List<List<Text>> {
  nodes = run.cluster.nodes
  leader = nodes.max_by(node => node.journal.log.size) else panic("a script has a device")
  var rows = List<List<Text>>(), waiting = List<Report>()
  for index, report in leader.journal.log {
    count = nodes.count(node => node.journal.log.size > index)
    rows.push(report_row("{index + 1}", report, "{count} of {nodes.size}", names))
  }

  for id, node in nodes {
    waiting.extend(node.journal.held[id][leader.journal.released[id]..])
  }

  waiting.sort_with((a, b) => a.precedes(b))
  for report in waiting { rows.push(report_row("-", report, "nobody", names)) }

  for id, device in run.devices {
    for content in device.notebook.in_order_made() {
      rows.push(["-", "-", names[id], "not filed", timeline.describe_content(content, names)])
    }
  }

  rows
}

fn report_row(position: Str, report: Report, released_by: Str, names: [Text]) -> List<Text> {
  text = timeline.describe_content(report.content, names)
  [position, "{report.stamp}", names[report.author], released_by, text]
}

fn device_row(run: Simulation, id: NodeId, names: [Text]) -> List<Text> {
  state = if blame.holdup_of(run, id) is some(holdup) {
    timeline.describe_holdup(holdup, names)
  } else {
    "is {run.devices[id].status(run.now).label}"
  }

  [names[id], "released {run.cluster.nodes[id].journal.log.size}", state]
}
