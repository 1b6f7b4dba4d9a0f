// Works out who is keeping a log waiting. It sees every device, as no node can, so it can look past
// the peer that hasn't answered to the one that's really silent.
import ./node { Node, Obstacle }
import ./report { NodeId, Report }

// A device that's recovering is on and connected, but has only just restarted, so it may still be
// making up for the answers that it missed or forgot.
pub table Status | label: Str {
  running        | "running"
  recovering     | "recovering from a crash"
  disconnected   | "disconnected"
  down           | "down"
}

pub data Holdup {
  report: Report,                       // The next in line.
  obstacles: List<(NodeId, Obstacle)>,  // What the waiting node itself can see.
  culprits: List<(NodeId, Status)>,     // In order of name.
}

// The peer can't give the waiter its answer about the report unless this device is running.
pub spec fn is_needed(nodes: [Node], waiter: Int, peer: Int, report: Report, id: Int) -> Bool {
  id == waiter
    or id == peer
    or (id == report.author and nodes[peer].journal.held[report.author].size <= report.number)
}

// A missing answer is blamed on the silent devices that it needs. Failing that, it's blamed on
// those that are recovering, and failing that, on the peer that owes it.
pub spec fn is_to_blame(
  nodes: [Node],
  statuses: [Status],
  waiter: Int,
  peer: Int,
  report: Report,
  id: Int,
) -> Bool {
  nodes[waiter].waits_for(peer, report)
    and is_needed(nodes, waiter, peer, report, id)
    and match statuses[id] {
      :disconnected | :down => true
      :recovering => every other in 0..nodes.size {
        if is_needed(nodes, waiter, peer, report, other) {
          statuses[other] is :running | :recovering
        }
      }
      :running => id == peer and every other in 0..nodes.size {
        if is_needed(nodes, waiter, peer, report, other) { statuses[other] == :running }
      }
    }
}

// Returns none if this node has no report waiting.
pub fn find(nodes: [Node], statuses: [Status], waiter: NodeId) -> Holdup? {
  proved require waiter < nodes.size and statuses.size == nodes.size
  proved require every node in nodes { node.latest.size == nodes.size }
  claim result?.report == nodes[waiter].journal.next_in_line()
  claim if result is some(holdup) {
    (every (id, status) in holdup.culprits { statuses.get(id) == status })
      and every id, status in statuses {
        holdup.culprits.has((id, status)) == any peer in 0..nodes.size {
          is_to_blame(nodes, statuses, waiter, peer, holdup.report, id)
        }
      }
  }

  // A wait is never left unexplained, and a silent peer that owes an answer is never let off.
  claim if result is some(holdup) {
    holdup.culprits.is_empty() == nodes[waiter].may_release(holdup.report)
      and every peer, status in statuses {
        if status is :disconnected | :down and nodes[waiter].waits_for(peer, holdup.report) {
          holdup.culprits.has((peer, status))
        }
      }
  }

  // A peer that has answered isn't blamed, unless it's the author and is silent or recovering.
  claim if result is some(holdup) {
    every (id, status) in holdup.culprits {
      nodes[waiter].waits_for(id, holdup.report)
        or (status != :running and (id == waiter or id == holdup.report.author))
    }
  }

  report = try nodes[waiter].journal.next_in_line()
  var obstacles = List<(NodeId, Obstacle)>(), is_blamed = List.filled(nodes.size, false)
  for peer, node in nodes {
    invariant every id in 0..nodes.size {
      is_blamed[id]
        == any done in 0..peer { is_to_blame(nodes, statuses, waiter, done, report, id) }
    }

    obstacle = nodes[waiter].obstacle(peer, report) else continue
    obstacles.push((peer, obstacle))

    // Both ends have to be reachable. So does the author, if the peer still needs the report.
    has_report = report.number < node.journal.held[report.author].size
    needed: List<NodeId> = if has_report { [waiter, peer] } else { [waiter, peer, report.author] }
    var suspects = needed.filter(id => statuses[id] is :disconnected | :down)
    if suspects.is_empty() { suspects = needed.filter(id => statuses[id] == :recovering) }
    for id in suspects { is_blamed[id] = true }
    if suspects.is_empty() { is_blamed[peer] = true }
  }

  var culprits = List<(NodeId, Status)>()
  for id, status in statuses {
    invariant every (other, its_status) in culprits {
      other < id and is_blamed[other] and statuses[other] == its_status
    }

    invariant every other in 0..id {
      if is_blamed[other] { culprits.has((other, statuses[other])) }
    }

    if is_blamed[id] { culprits.push((id, status)) }
  }

  Holdup { report, obstacles, culprits }
}
