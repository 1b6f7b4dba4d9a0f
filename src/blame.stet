// Works out who is keeping a log waiting. It sees every device, as no node can, so it can look past
// the peer that hasn't answered to the one that's really silent.
import ./cluster { Cluster, log_waits_for_everyone, released_counts_what_is_in_the_log }
import ./node { Node, Obstacle }
import ./report { NodeId, Report }
import ./simulation { Simulation }

// A device that's recovering is on and connected, but has only just restarted, so it may still be
// making up for the answers that it missed or forgot.
pub table Status | label: Str {
  running        | "running"
  recovering     | "recovering from a crash"
  disconnected   | "disconnected"
  down           | "down"
}

pub data Holdup {
  report: Report,                       // The next in line.
  obstacles: List<(NodeId, Obstacle)>,  // What the waiting node itself can see.
  culprits: List<(NodeId, Status)>,     // In order of name.
}

// The peer can't give the waiter its answer about the report unless this device is running.
pub spec fn is_needed(nodes: [Node], waiter: Int, peer: Int, report: Report, id: Int) -> Bool {
  id == waiter
    or id == peer
    or (id == report.author and nodes[peer].journal.held[report.author].size <= report.number)
}

// A missing answer is blamed on the silent devices that it needs. Failing that, it's blamed on
// those that are recovering, and failing that, on the peer that owes it.
pub spec fn is_to_blame(
  nodes: [Node],
  statuses: [Status],
  waiter: Int,
  peer: Int,
  report: Report,
  id: Int,
) -> Bool {
  nodes[waiter].waits_for(peer, report)
    and is_needed(nodes, waiter, peer, report, id)
    and match statuses[id] {
      :disconnected | :down => true
      :recovering => every other in 0..nodes.size {
        if is_needed(nodes, waiter, peer, report, other) {
          statuses[other] is :running | :recovering
        }
      }
      :running => id == peer and every other in 0..nodes.size {
        if is_needed(nodes, waiter, peer, report, other) { statuses[other] == :running }
      }
    }
}

// Returns none if this node has no report waiting.
pub fn find(nodes: [Node], statuses: [Status], waiter: NodeId) -> Holdup? {
  proved require waiter < nodes.size and statuses.size == nodes.size
  proved require every node in nodes { node.latest.size == nodes.size }
  claim result?.report == nodes[waiter].journal.next_in_line()
  claim if result is some(holdup) {
    (every (id, status) in holdup.culprits { statuses.get(id) == status })
      and every id, status in statuses {
        holdup.culprits.has((id, status)) == any peer in 0..nodes.size {
          is_to_blame(nodes, statuses, waiter, peer, holdup.report, id)
        }
      }
  }

  // A wait is never left unexplained, and a silent peer that owes an answer is never let off.
  claim if result is some(holdup) {
    holdup.culprits.is_empty() == nodes[waiter].may_release(holdup.report)
      and every peer, status in statuses {
        if status is :disconnected | :down and nodes[waiter].waits_for(peer, holdup.report) {
          holdup.culprits.has((peer, status))
        }
      }
  }

  // A peer that has answered isn't blamed, unless it's the author and is silent or recovering.
  claim if result is some(holdup) {
    every (id, status) in holdup.culprits {
      nodes[waiter].waits_for(id, holdup.report)
        or (status != :running and (id == waiter or id == holdup.report.author))
    }
  }

  report = try nodes[waiter].journal.next_in_line()
  var obstacles = List<(NodeId, Obstacle)>(), is_blamed = List.filled(nodes.size, false)
  for peer, node in nodes {
    invariant every id in 0..nodes.size {
      is_blamed[id]
        == any done in 0..peer { is_to_blame(nodes, statuses, waiter, done, report, id) }
    }

    obstacle = nodes[waiter].obstacle(peer, report) else continue
    obstacles.push((peer, obstacle))

    // Both ends have to be reachable. So does the author, if the peer still needs the report.
    has_report = report.number < node.journal.held[report.author].size
    needed: List<NodeId> = if has_report { [waiter, peer] } else { [waiter, peer, report.author] }
    var suspects = needed.filter(id => statuses[id] is :disconnected | :down)
    if suspects.is_empty() { suspects = needed.filter(id => statuses[id] == :recovering) }
    for id in suspects { is_blamed[id] = true }
    if suspects.is_empty() { is_blamed[peer] = true }
  }

  var culprits = List<(NodeId, Status)>()
  for id, status in statuses {
    invariant every (other, its_status) in culprits {
      other < id and is_blamed[other] and statuses[other] == its_status
    }

    invariant every other in 0..id {
      if is_blamed[other] { culprits.has((other, statuses[other])) }
    }

    if is_blamed[id] { culprits.push((id, status)) }
  }

  Holdup { report, obstacles, culprits }
}

// The waiter has a report next in line, and this device is to blame for an answer that it needs.
spec fn is_blamed_by(run: Simulation, waiter: Int, id: Int) -> Bool {
  nodes = run.cluster.nodes
  statuses = run.devices.map(device => device.status(run.now))
  0 <= id < nodes.size
    and nodes[waiter].journal.next_in_line() is some(report)
    and any peer in 0..nodes.size { is_to_blame(nodes, statuses, waiter, peer, report, id) }
}

pub fn holdup_of(run: Simulation, id: NodeId) -> Holdup? {
  require id < run.devices.size
  claim every other: NodeId {
    is_blamed_by(run, id, other)
      == (result is some(found) and any (culprit, _) in found.culprits { culprit == other })
  }

  // Each culprit is given the status that it really has, and the report is the one that waits.
  claim result?.report == run.cluster.nodes[id].journal.next_in_line()
  claim if result is some(found) {
    every (culprit, status) in found.culprits {
      culprit < run.devices.size and status == run.devices[culprit].status(run.now)
    }
  }

  find(run.cluster.nodes, run.devices.map(device => device.status(run.now)), id)
}

spec fn is_silent(run: Simulation, id: Int) -> Bool {
  run.devices.get(id) is some(device) and (device.power != :on or not device.is_connected)
}

// The waiter can't finish without this device. It has something left to file, or it lacks the
// device's acknowledgment of a report, or it's the device itself and has something left to release.
spec fn depends_on(run: Simulation, waiter: Int, id: Int) -> Bool {
  run.devices[waiter].notebook.notes.size > 0
    or is_owed_acknowledgment(run.cluster, waiter, id)
    or (id == waiter and not run.cluster.has_released_everything(waiter))
}

// A silent device holds up any log that can't be finished without it. Any device holds up the log
// of one that's on, if it's to blame for an answer that the next report needs.
spec fn holds_up(run: Simulation, id: Int, waiter: Int) -> Bool {
  (is_silent(run, id) and depends_on(run, waiter, id))
    or (run.devices[waiter].power == :on and is_blamed_by(run, waiter, id))
}

// Returns the devices that keep a log waiting, in order of name.
pub fn culprits(run: Simulation) -> List<NodeId> {
  claim every id: NodeId {
    result.has(id) == any waiter in 0..run.devices.size { holds_up(run, id, waiter) }
  }

  // The run can do without any silent device that's left out. Its log is complete, nothing more
  // will be filed, and no log has to wait for it again.
  claim every id in 0..run.devices.size {
    if is_silent(run, id) and not result.has(id) {
      run.cluster.has_released_everything(id) and every waiter, other in run.devices {
        other.notebook.notes.size == 0 and is_done_with(run.cluster, waiter, id)
      }
    }
  }

  var blamed = Set<NodeId>()
  for waiter in 0..run.devices.size {
    invariant every id: NodeId {
      blamed.has(id) == any done in 0..waiter { holds_up(run, id, done) }
    }

    blamed.extend(culprits_for(run, waiter))
  }

  prove every id in 0..run.devices.size {
    if is_silent(run, id) and not blamed.has(id) {
      every waiter in 0..run.devices.size { is_done_with(run.cluster, waiter, id) }
    }
  } by {
    complete_log_owes_only_acknowledgments(run.cluster, id)
  }

  blamed.keys().sorted()
}

fn culprits_for(run: Simulation, waiter: NodeId) -> List<NodeId> {
  claim every id: NodeId { result.has(id) == holds_up(run, id, waiter) }

  device = run.devices[waiter]
  var blamed = List<NodeId>()
  if device.power == :on and holdup_of(run, waiter) is some(holdup) {
    blamed = holdup.culprits.map(((id, _)) => id)
  }

  for id in 0..run.devices.size {
    invariant every other: NodeId {
      blamed.has(other)
        == ((other < id and is_silent(run, other) and depends_on(run, waiter, other))
          or (device.power == :on and is_blamed_by(run, waiter, other)))
    }

    if not run.devices[id].is_reachable() and is_needed_by(run, waiter, id) { blamed.push(id) }
  }

  blamed
}

fn is_needed_by(run: Simulation, waiter: NodeId, id: NodeId) -> Bool {
  claim result == depends_on(run, waiter, id)

  if id == waiter { return is_behind(run, waiter) }

  // Every device will have to acknowledge what's still to be filed.
  not run.devices[waiter].notebook.notes.is_empty() or lacks_acknowledgment(run.cluster, waiter, id)
}

fn is_behind(run: Simulation, id: NodeId) -> Bool {
  not run.cluster.is_caught_up(id) or not run.devices[id].notebook.notes.is_empty()
}

// The peer holds up none of the filed reports that the node has still to release.
spec fn is_done_with(cluster: Cluster, id: Int, peer: Int) -> Bool {
  every author in 0..cluster.nodes.size {
    every report in cluster.filed_by(author) {
      cluster.log(id).has(report) or not cluster.nodes[id].waits_for(peer, report)
    }
  }
}

// Returns true if the node has a filed report still to release, without the peer's acknowledgment.
fn lacks_acknowledgment(cluster: Cluster, id: NodeId, peer: NodeId) -> Bool {
  require id < cluster.nodes.size, peer < cluster.nodes.size
  claim result == is_owed_acknowledgment(cluster, id, peer)

  if peer == id { return false }
  latest = cluster.nodes[id].latest[peer]
  for author, node in cluster.nodes {
    proof released_counts_what_is_in_the_log(cluster, id, author)

    // Acknowledging an author's last report acknowledges all those before it.
    last =
      node.journal.held[author][cluster.nodes[id].journal.released[author]..].last() else continue
    if not latest.covers(last) { return true }
  }

  false
}

spec fn is_owed_acknowledgment(cluster: Cluster, id: Int, peer: Int) -> Bool {
  latest = cluster.nodes[id].latest[peer]
  peer != id and any author in 0..cluster.nodes.size {
    any report in cluster.filed_by(author) {
      not cluster.log(id).has(report)
        and (latest.stamp <= report.stamp or latest.counts[author] <= report.number)
    }
  }
}

// All that a device with a complete log has filed is on every disk, so only its acknowledgment can
// still be missing.
proof fn complete_log_owes_only_acknowledgments(cluster: Cluster, id: NodeId) {
  require id < cluster.nodes.size
  claim every waiter in 0..cluster.nodes.size {
    if cluster.has_released_everything(id) and not is_owed_acknowledgment(cluster, waiter, id) {
      is_done_with(cluster, waiter, id)
    }
  }

  if cluster.has_released_everything(id) and cluster.filed_by(id).last() is some(last) {
    log_waits_for_everyone(cluster, id, last)
  }
}
