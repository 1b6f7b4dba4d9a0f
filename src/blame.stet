// Works out who is to blame when a log waits. It sees every device, as no node can, so it can look
// past the peer that hasn't answered to the one that's really silent. There are two questions:
//
// - `holdup_of`: who is one device waiting for, to release its next report?
// - `culprits`: who holds up the whole run? That's all who are waited for, and any silent device
//   that will be needed later.
//
// A function's spec is just above it. The code never calls one, so that a slip can't change both.
import ./cluster { Cluster, log_waits_for_everyone, released_counts_what_is_in_the_log }
import ./device { Status }
import ./node { Node, Obstacle }
import ./report { NodeId, Report }
import ./simulation { Simulation }

pub data Holdup {
  report: Report,                       // The next in line.
  obstacles: List<(NodeId, Obstacle)>,  // What the waiting node itself can see.
  culprits: List<(NodeId, Status)>,     // In order of name.
}

// The peer can't give the waiter its answer about the report unless this device is running.
spec fn answer_relies_on(nodes: [Node], waiter: Int, peer: Int, report: Report, id: Int) -> Bool {
  id == waiter
    or id == peer
    or (id == report.author and nodes[peer].journal.held[report.author].size <= report.number)
}

// The spec of `find_holdup`. A missing answer is blamed on the silent devices that it relies on.
// Failing that, it's blamed on those that are recovering, and failing that, on the peer that owes
// it.
spec fn is_blamed_for_answer(
  nodes: [Node],
  statuses: [Status],
  waiter: Int,
  peer: Int,
  report: Report,
  id: Int,
) -> Bool {
  nodes[waiter].waits_for(peer, report)
    and answer_relies_on(nodes, waiter, peer, report, id)
    and match statuses[id] {
      :disconnected | :down => true
      :recovering => every other in 0..nodes.size {
        if answer_relies_on(nodes, waiter, peer, report, other) {
          statuses[other] is :running | :recovering
        }
      }
      :running => id == peer and every other in 0..nodes.size {
        if answer_relies_on(nodes, waiter, peer, report, other) { statuses[other] == :running }
      }
    }
}

// Returns none if this node has no report waiting.
fn find_holdup(nodes: [Node], statuses: [Status], waiter: NodeId) -> Holdup? {
  proved require waiter < nodes.size and statuses.size == nodes.size
  proved require every node in nodes { node.latest.size == nodes.size }
  claim result?.report == nodes[waiter].journal.next_in_line()
  claim if result is some(holdup) {
    (every (id, status) in holdup.culprits { statuses.get(id) == status })
      and every id, status in statuses {
        holdup.culprits.has((id, status)) == any peer in 0..nodes.size {
          is_blamed_for_answer(nodes, statuses, waiter, peer, holdup.report, id)
        }
      }
  }

  // A wait is never left unexplained, and a silent peer that owes an answer is never let off.
  claim if result is some(holdup) {
    holdup.culprits.is_empty() == nodes[waiter].may_release(holdup.report)
      and every peer, status in statuses {
        if status is :disconnected | :down and nodes[waiter].waits_for(peer, holdup.report) {
          holdup.culprits.has((peer, status))
        }
      }
  }

  // A peer that has answered isn't blamed, unless it's the author and is silent or recovering.
  claim if result is some(holdup) {
    every (id, status) in holdup.culprits {
      nodes[waiter].waits_for(id, holdup.report)
        or (status != :running and (id == waiter or id == holdup.report.author))
    }
  }

  report = try nodes[waiter].journal.next_in_line()
  var obstacles = List<(NodeId, Obstacle)>(), is_blamed = List.filled(nodes.size, false)
  for peer, node in nodes {
    invariant every id in 0..nodes.size {
      is_blamed[id] == any done in 0..peer {
        is_blamed_for_answer(nodes, statuses, waiter, done, report, id)
      }
    }

    obstacle = nodes[waiter].obstacle(peer, report) else continue
    obstacles.push((peer, obstacle))

    // Both ends have to be reachable. So does the author, if the peer still needs the report.
    has_report = report.number < node.journal.held[report.author].size
    needed: List<NodeId> = if has_report { [waiter, peer] } else { [waiter, peer, report.author] }
    var suspects = needed.filter(id => statuses[id] is :disconnected | :down)
    if suspects.is_empty() { suspects = needed.filter(id => statuses[id] == :recovering) }
    for id in suspects { is_blamed[id] = true }
    if suspects.is_empty() { is_blamed[peer] = true }
  }

  var culprits = List<(NodeId, Status)>()
  for id, status in statuses {
    invariant every (other, its_status) in culprits {
      other < id and is_blamed[other] and statuses[other] == its_status
    }

    invariant every other in 0..id {
      if is_blamed[other] { culprits.has((other, statuses[other])) }
    }

    if is_blamed[id] { culprits.push((id, status)) }
  }

  Holdup { report, obstacles, culprits }
}

// The spec of `holdup_of`. The waiter is on and has a report next in line, and this device is to
// blame for an answer that the report needs.
spec fn is_waiting_for(run: Simulation, waiter: Int, id: Int) -> Bool {
  nodes = run.cluster.nodes
  statuses = run.devices.map(device => device.status(run.now))
  0 <= id < nodes.size
    and run.devices[waiter].power == :on
    and nodes[waiter].journal.next_in_line() is some(report)
    and any peer in 0..nodes.size {
      is_blamed_for_answer(nodes, statuses, waiter, peer, report, id)
    }
}

// Returns none if the device has no report waiting, or is down, and so isn't waiting for anyone.
pub fn holdup_of(run: Simulation, waiter: NodeId) -> Holdup? {
  require waiter < run.devices.size
  claim every id: NodeId {
    is_waiting_for(run, waiter, id)
      == (result is some(holdup) and any (culprit, _) in holdup.culprits { culprit == id })
  }

  // The report is the one that waits, and each culprit is given the status that it really has.
  claim if run.devices[waiter].power == :on {
    result?.report == run.cluster.nodes[waiter].journal.next_in_line()
  } else {
    result is none
  }

  claim if result is some(holdup) {
    every (culprit, status) in holdup.culprits {
      culprit < run.devices.size and status == run.devices[culprit].status(run.now)
    }
  }

  if run.devices[waiter].power != :on { return none }
  find_holdup(run.cluster.nodes, run.devices.map(device => device.status(run.now)), waiter)
}

spec fn is_silent(run: Simulation, id: Int) -> Bool {
  run.devices.get(id) is some(device) and (device.power != :on or not device.is_connected)
}

// The spec of `culprits`.
spec fn is_culprit(run: Simulation, id: Int) -> Bool {
  (any waiter in 0..run.devices.size { is_waiting_for(run, waiter, id) })
    or (is_silent(run, id) and is_needed_to_finish_spec(run, id))
}

// Returns the devices for `Held up by`, in order of name.
pub fn culprits(run: Simulation) -> List<NodeId> {
  claim every id: NodeId { result.has(id) == is_culprit(run, id) }

  // The run can do without any silent device that's left out. Its log is complete, nothing more
  // will be filed, and no log has to wait for it again.
  claim every id in 0..run.devices.size {
    if is_silent(run, id) and not result.has(id) {
      run.cluster.has_released_everything(id) and every waiter, other in run.devices {
        other.notebook.notes.size == 0 and is_done_with(run.cluster, waiter, id)
      }
    }
  }

  var blamed = Set<NodeId>()
  for waiter in 0..run.devices.size {
    invariant every id: NodeId {
      blamed.has(id) == any done in 0..waiter { is_waiting_for(run, done, id) }
    }

    holdup = holdup_of(run, waiter) else continue
    blamed.extend(holdup.culprits.map(((id, _)) => id))
  }

  for id, device in run.devices {
    invariant every other: NodeId {
      blamed.has(other)
        == ((any waiter in 0..run.devices.size { is_waiting_for(run, waiter, other) })
          or (other < id and is_silent(run, other) and is_needed_to_finish_spec(run, other)))
    }

    if not device.is_reachable() and is_needed_to_finish(run, id) { blamed.add(id) }
  }

  prove every id in 0..run.devices.size {
    if is_silent(run, id) and not blamed.has(id) {
      every waiter in 0..run.devices.size { is_done_with(run.cluster, waiter, id) }
    }
  } by {
    complete_log_owes_only_acknowledgments(run.cluster, id)
  }

  blamed.keys().sorted()
}

// The spec of `is_needed_to_finish`. The device has something left to release, or any official has
// something left to file, or another device lacks its acknowledgment of a report.
spec fn is_needed_to_finish_spec(run: Simulation, id: Int) -> Bool {
  not run.cluster.has_released_everything(id) or any waiter in 0..run.devices.size {
    run.devices[waiter].notebook.notes.size > 0
      or lacks_acknowledgment_spec(run.cluster, waiter, id)
  }
}

fn is_needed_to_finish(run: Simulation, id: NodeId) -> Bool {
  require id < run.devices.size
  claim result == is_needed_to_finish_spec(run, id)

  // Only the device itself can complete its own log.
  if not run.cluster.is_caught_up(id) { return true }
  for waiter, device in run.devices {
    // Every device will have to release what's still to be filed.
    if not device.notebook.notes.is_empty() { return true }
    if lacks_acknowledgment(run.cluster, waiter, id) { return true }
  }

  false
}

// The spec of `lacks_acknowledgment`. The waiter has a filed report still to release, without the
// peer's acknowledgment.
spec fn lacks_acknowledgment_spec(cluster: Cluster, waiter: Int, peer: Int) -> Bool {
  latest = cluster.nodes[waiter].latest[peer]
  peer != waiter and any author in 0..cluster.nodes.size {
    any report in cluster.filed_by(author) {
      not cluster.log(waiter).has(report)
        and (latest.stamp <= report.stamp or latest.counts[author] <= report.number)
    }
  }
}

fn lacks_acknowledgment(cluster: Cluster, waiter: NodeId, peer: NodeId) -> Bool {
  require waiter < cluster.nodes.size, peer < cluster.nodes.size
  claim result == lacks_acknowledgment_spec(cluster, waiter, peer)

  // A device needs no acknowledgment from itself.
  if peer == waiter { return false }
  latest = cluster.nodes[waiter].latest[peer]
  released = cluster.nodes[waiter].journal.released
  for author, node in cluster.nodes {
    proof released_counts_what_is_in_the_log(cluster, waiter, author)

    // Acknowledging an author's last report acknowledges all those before it.
    last = node.journal.held[author][released[author]..].last() else continue
    if not latest.covers(last) { return true }
  }

  false
}

// The peer holds up none of the filed reports that the waiter has still to release.
spec fn is_done_with(cluster: Cluster, waiter: Int, peer: Int) -> Bool {
  every author in 0..cluster.nodes.size {
    every report in cluster.filed_by(author) {
      cluster.log(waiter).has(report) or not cluster.nodes[waiter].waits_for(peer, report)
    }
  }
}

// All that a device with a complete log has filed is on every disk, so only its acknowledgment can
// still be missing.
proof fn complete_log_owes_only_acknowledgments(cluster: Cluster, id: NodeId) {
  require id < cluster.nodes.size
  claim every waiter in 0..cluster.nodes.size {
    if cluster.has_released_everything(id) and not lacks_acknowledgment_spec(cluster, waiter, id) {
      is_done_with(cluster, waiter, id)
    }
  }

  if cluster.has_released_everything(id) and cluster.filed_by(id).last() is some(last) {
    log_waits_for_everyone(cluster, id, last)
  }
}
