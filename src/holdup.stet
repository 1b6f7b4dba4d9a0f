// Works out who is keeping a log waiting. It sees every device, as no node can, so it can look past
// the peer that hasn't answered to the one that's really silent.
import ./node { Node, Obstacle }
import ./report { NodeId, Report }

pub type Status = running | disconnected | down

pub data Holdup {
  report: Report,                       // The next in line.
  obstacles: List<(NodeId, Obstacle)>,  // What the waiting node itself can see.
  culprits: List<(NodeId, Status)>,     // In order of name.
}

// Returns none if this node has no report waiting. `statuses` has one for each node.
pub fn find(nodes: [Node], statuses: [Status], waiter: NodeId) -> Holdup? {
  report = try nodes[waiter].journal.next_in_line()
  var obstacles = List<(NodeId, Obstacle)>(), is_blamed = List.filled(nodes.size, false)
  for peer, node in nodes {
    obstacle = nodes[waiter].obstacle(peer, report) else continue
    obstacles.push((peer, obstacle))

    // Both ends have to be reachable. So does the author, if the peer still needs the report.
    has_report = report.number < node.journal.held[report.author].size
    needed: List<NodeId> = if has_report { [waiter, peer] } else { [waiter, peer, report.author] }
    silent = needed.filter(id => statuses[id] != :running)
    for id in silent { is_blamed[id] = true }
    if silent.is_empty() { is_blamed[peer] = true }
  }

  var culprits = List<(NodeId, Status)>()
  for id, status in statuses {
    if is_blamed[id] { culprits.push((id, status)) }
  }

  Holdup { report, obstacles, culprits }
}
