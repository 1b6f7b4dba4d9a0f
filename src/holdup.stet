// Works out who is keeping a log waiting. It sees every device, as no node can, so it can look past
// the peer that hasn't answered to the one that's really silent.
import ./node { Node, Obstacle }
import ./report { NodeId, Report }

pub type Status = running | disconnected | down

pub data Holdup {
  report: Report,                       // The next in line.
  obstacles: List<(NodeId, Obstacle)>,  // What the waiting node itself can see.
  culprits: List<(NodeId, Status)>,     // In order of name.
}

// The peer can't give the waiter its answer about the report unless this device is running.
pub spec fn is_needed(nodes: [Node], waiter: Int, peer: Int, report: Report, id: Int) -> Bool {
  id == waiter
    or id == peer
    or (id == report.author and nodes[peer].journal.held[report.author].size <= report.number)
}

// A missing answer is blamed on the silent devices that it needs, or if there are none, on the peer
// that owes it.
pub spec fn is_to_blame(
  nodes: [Node],
  statuses: [Status],
  waiter: Int,
  peer: Int,
  report: Report,
  id: Int,
) -> Bool {
  nodes[waiter].waits_for(peer, report)
    and if statuses[id] == :running {
      id == peer and every other in 0..nodes.size {
        if is_needed(nodes, waiter, peer, report, other) { statuses[other] == :running }
      }
    } else {
      is_needed(nodes, waiter, peer, report, id)
    }
}

// Returns none if this node has no report waiting.
pub fn find(nodes: [Node], statuses: [Status], waiter: NodeId) -> Holdup? {
  proved require waiter < nodes.size and statuses.size == nodes.size
  proved require every node in nodes { node.latest.size == nodes.size }
  claim result?.report == nodes[waiter].journal.next_in_line()
  claim if result is some(holdup) {
    (every (id, status) in holdup.culprits { statuses.get(id) == status })
      and every id, status in statuses {
        holdup.culprits.has((id, status)) == any peer in 0..nodes.size {
          is_to_blame(nodes, statuses, waiter, peer, holdup.report, id)
        }
      }
  }

  // A wait is never left unexplained, and a silent peer that owes an answer is never let off.
  claim if result is some(holdup) {
    holdup.culprits.is_empty() == nodes[waiter].may_release(holdup.report)
      and every peer, status in statuses {
        if status != :running and nodes[waiter].waits_for(peer, holdup.report) {
          holdup.culprits.has((peer, status))
        }
      }
  }

  // A peer that has answered isn't blamed, unless it's the author and has gone silent.
  claim if result is some(holdup) {
    every (id, status) in holdup.culprits {
      nodes[waiter].waits_for(id, holdup.report)
        or (status != :running and (id == waiter or id == holdup.report.author))
    }
  }

  report = try nodes[waiter].journal.next_in_line()
  var obstacles = List<(NodeId, Obstacle)>(), is_blamed = List.filled(nodes.size, false)
  for peer, node in nodes {
    invariant every id in 0..nodes.size {
      is_blamed[id]
        == any done in 0..peer { is_to_blame(nodes, statuses, waiter, done, report, id) }
    }

    obstacle = nodes[waiter].obstacle(peer, report) else continue
    obstacles.push((peer, obstacle))

    // Both ends have to be reachable. So does the author, if the peer still needs the report.
    has_report = report.number < node.journal.held[report.author].size
    needed: List<NodeId> = if has_report { [waiter, peer] } else { [waiter, peer, report.author] }
    silent = needed.filter(id => statuses[id] != :running)
    for id in silent { is_blamed[id] = true }
    if silent.is_empty() { is_blamed[peer] = true }
  }

  var culprits = List<(NodeId, Status)>()
  for id, status in statuses {
    invariant every (other, its_status) in culprits {
      other < id and is_blamed[other] and statuses[other] == its_status
    }

    invariant every other in 0..id {
      if is_blamed[other] { culprits.has((other, statuses[other])) }
    }

    if is_blamed[id] { culprits.push((id, status)) }
  }

  Holdup { report, obstacles, culprits }
}
