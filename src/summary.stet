// How a run ended: the agreed log, what's still waiting, and who is holding it up.
import unicode
import ./cluster
import ./match_time
import ./report { NodeId, Report }
import ./simulation { Happening, Simulation }
import ./timeline

// Counts the faults in a run, so that a reader can see what the rules were up against.
pub type Tally {
  sent: Int = 0,
  lost: Int = 0,
  repeated: Int = 0,
  crashes: Int = 0,
  double_taps: Int = 0,
}

pub fn Tally.new() -> Tally { Tally {} }

pub fn Tally.add(edit self, happening: Happening) {
  if happening is :crashed { @crashes += 1 }
  if happening is :ignored(_) { @double_taps += 1 }
  if happening is :sent(_, copies) {
    @sent += 1
    if copies == 0 { @lost += 1 }
    if copies > 1 { @repeated += 1 }
  }
}

// Returns true if every device has released every report that was made and wasn't ignored.
pub fn is_complete(run: Simulation) -> Bool {
  claim result == every id, device in run.devices {
    device.notebook.notes.size == 0 and run.cluster.has_released_everything(id)
  }

  for id in 0..run.devices.size {
    if is_behind(run, id) { return false }
  }

  true
}

fn is_behind(run: Simulation, id: NodeId) -> Bool {
  not run.cluster.is_caught_up(id) or not run.devices[id].notebook.notes.is_empty()
}

pub fn describe(run: Simulation, tally: Tally, names: [Text]) -> Text {
  var text = "The run ended at {match_time.format(run.now)}.\n"
  text.add("Messages: {tally.sent} sent, {tally.lost} lost, {tally.repeated} repeated. ")
  text.add("Crashes: {tally.crashes}.\n")
  if run.double_tap_window is not none {
    text.add("Double taps ignored: {tally.double_taps.with_commas()}.\n")
  }

  text.add("\n")
  rows = report_rows(run, names)
  if not rows.is_empty() {
    heading: List<Text> = ["#", "stamp", "author", "released by", "report"]
    text.add("{unicode.format_table([heading] + rows, [:right, :right])}\n")
  }

  if is_complete(run) {
    text.add("Every device released the same {filed_count(run).with_noun("report", "reports")}.")
  } else {
    states = List.filled_by(names.size, id => device_row(run, id, names))
    text.add("{unicode.format_table(states, [])}\n")
    blamed = culprits(run).map(id => {
      timeline.describe_culprit(names[id], run.devices[id].status(run.now))
    })

    text.add("Held up by {blamed.join(", ")}.")
  }

  text
}

spec fn is_silent(run: Simulation, id: Int) -> Bool {
  run.devices.get(id) is some(device) and (device.power != :on or not device.is_connected)
}

// The waiter can't finish without this device. It has something left to file, or it lacks the
// device's acknowledgment of a report, or it's the device itself and has something left to release.
spec fn depends_on(run: Simulation, waiter: Int, id: Int) -> Bool {
  run.devices[waiter].notebook.notes.size > 0
    or run.cluster.is_owed_acknowledgment(waiter, id)
    or (id == waiter and not run.cluster.has_released_everything(waiter))
}

// A silent device holds up any log that can't be finished without it. Any device holds up the log
// of one that's on, if it's to blame for an answer that the next report needs.
pub spec fn holds_up(run: Simulation, id: Int, waiter: Int) -> Bool {
  (is_silent(run, id) and depends_on(run, waiter, id))
    or (run.devices[waiter].power == :on and run.is_blamed_by(waiter, id))
}

// Returns the devices that keep a log waiting, in order of name.
pub fn culprits(run: Simulation) -> List<NodeId> {
  claim every id: NodeId {
    result.has(id) == any waiter in 0..run.devices.size { holds_up(run, id, waiter) }
  }

  // The run can do without any silent device that's left out. Its log is complete, nothing more
  // will be filed, and no log has to wait for it again.
  claim every id in 0..run.devices.size {
    if is_silent(run, id) and not result.has(id) {
      run.cluster.has_released_everything(id) and every waiter, other in run.devices {
        other.notebook.notes.size == 0 and run.cluster.is_done_with(waiter, id)
      }
    }
  }

  var blamed = Set<NodeId>()
  for waiter in 0..run.devices.size {
    invariant every id: NodeId {
      blamed.has(id) == any done in 0..waiter { holds_up(run, id, done) }
    }

    blamed.extend(culprits_for(run, waiter))
  }

  prove every id in 0..run.devices.size {
    if is_silent(run, id) and not blamed.has(id) {
      every waiter in 0..run.devices.size { run.cluster.is_done_with(waiter, id) }
    }
  } by {
    cluster.complete_log_owes_only_acknowledgments(run.cluster, id)
  }

  blamed.keys().sorted()
}

fn culprits_for(run: Simulation, waiter: NodeId) -> List<NodeId> {
  claim every id: NodeId { result.has(id) == holds_up(run, id, waiter) }

  device = run.devices[waiter]
  var blamed = List<NodeId>()
  if device.power == :on and run.holdup_of(waiter) is some(holdup) {
    blamed = holdup.culprits.map(((id, _)) => id)
  }

  for id in 0..run.devices.size {
    invariant every other: NodeId {
      blamed.has(other)
        == ((other < id and is_silent(run, other) and depends_on(run, waiter, other))
          or (device.power == :on and run.is_blamed_by(waiter, other)))
    }

    if not run.devices[id].is_reachable() and is_needed_by(run, waiter, id) { blamed.push(id) }
  }

  blamed
}

fn is_needed_by(run: Simulation, waiter: NodeId, id: NodeId) -> Bool {
  claim result == depends_on(run, waiter, id)

  if id == waiter { return is_behind(run, waiter) }

  // Every device will have to acknowledge what's still to be filed.
  not run.devices[waiter].notebook.notes.is_empty() or run.cluster.lacks_acknowledgment(waiter, id)
}

fn filed_count(run: Simulation) -> Int {
  run.cluster.nodes.sum(node => node.journal.held[node.journal.owner].size)
}

// Lists the released reports, then those that wait, and then those that were never filed. The
// longest log stands for them all, since the others are proved to be the start of it.
fn report_rows(run: Simulation, names: [Text]) -> List<List<Text>> {
  nodes = run.cluster.nodes
  leader = nodes.max_by(node => node.journal.log.size) else panic("a script has a device")
  var rows = List<List<Text>>(), waiting = List<Report>()
  for index, report in leader.journal.log {
    count = nodes.count(node => node.journal.log.size > index)
    rows.push(report_row("{index + 1}", report, "{count} of {nodes.size}", names))
  }

  for id, node in nodes {
    waiting.extend(node.journal.held[id][leader.journal.released[id]..])
  }

  waiting.sort_with((a, b) => a.precedes(b))
  for report in waiting { rows.push(report_row("-", report, "nobody", names)) }

  for id, device in run.devices {
    for content in device.notebook.in_order_made() {
      rows.push(["-", "-", names[id], "not filed", timeline.describe_content(content, names)])
    }
  }

  rows
}

fn report_row(position: Str, report: Report, released_by: Str, names: [Text]) -> List<Text> {
  text = timeline.describe_content(report.content, names)
  [position, "{report.stamp}", names[report.author], released_by, text]
}

fn device_row(run: Simulation, id: NodeId, names: [Text]) -> List<Text> {
  device = run.devices[id]
  state = if device.power == :on and run.holdup_of(id) is some(holdup) {
    timeline.describe_holdup(holdup, names)
  } else {
    "is {device.status(run.now).label}"
  }

  [names[id], "released {run.cluster.nodes[id].journal.log.size}", state]
}
