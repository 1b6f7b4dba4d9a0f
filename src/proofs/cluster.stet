// The invariant of a cluster, and why each step keeps it. The idea is that whatever a node or a
// message says about a peer was once true of that peer's disk, and disks only grow.
part of cluster

spec fn are_consistent(nodes: [Node]) -> Bool {
  are_numbered(nodes)
    and (every id in 0..nodes.size { is_in_order(nodes[id].journal.log) })
    and every id in 0..nodes.size {
      every peer in 0..nodes.size {
        knows_the_truth(nodes[id], nodes[peer].journal)
          and has_waited_for(nodes[id].journal, nodes[peer].journal)
      }
    }
}

spec fn are_numbered(nodes: [Node]) -> Bool {
  every id in 0..nodes.size {
    nodes[id].journal.owner == id and nodes[id].journal.held.size == nodes.size
  }
}

spec fn is_in_order(log: [Report]) -> Bool {
  every later in 0..log.size {
    every earlier in 0..later { log[earlier].precedes(log[later]) }
  }
}

// The node's copy of the peer's reports is right, and so is its acknowledgment from the peer.
spec fn knows_the_truth(node: Node, peer: Journal) -> Bool {
  node.journal.held.size == peer.held.size
    and node.journal.held[peer.owner].is_prefix_of(peer.filed())
    and node.latest[peer.owner].is_true_of(peer)
}

// The peer holds each report in the log, and the log is ahead of all the peer's other reports. That
// includes those that it has yet to file, since its clock has reached the log's stamps.
spec fn has_waited_for(journal: Journal, peer: Journal) -> Bool {
  journal.held.size == peer.held.size
    and every report in journal.log { is_settled(report, journal.released[peer.owner], peer) }
}

spec fn is_settled(report: Report, released: Size, peer: Journal) -> Bool {
  report.author < peer.held.size
    and report.number < peer.held[report.author].size
    and report.stamp <= peer.clock
    and every number in released..peer.filed().size { report.precedes(peer.filed()[number]) }
}

spec fn is_genuine(message: Message, nodes: [Node]) -> Bool {
  message.from < nodes.size and message.is_true_of(nodes[message.from].journal)
}

// `numbers` has each original that's been filed, or the first of those that share a reference.
spec fn is_index_of(numbers: Map<Reference, Size>, nodes: [Node]) -> Bool {
  (every target, number in numbers {
    target.author < nodes.size
      and number < nodes[target.author].journal.filed().size
      and nodes[target.author].journal.filed()[number].is_named_by(target)
  })
    and every id in 0..nodes.size {
      every report in nodes[id].journal.filed() {
        if report.reference() is some(target) {
          numbers.get(target) is some(number) and number <= report.number
        }
      }
    }
}

// Each correction that's been filed has an original, with a lower stamp.
spec fn are_corrections_later(nodes: [Node], numbers: Map<Reference, Size>) -> Bool {
  every id in 0..nodes.size {
    every report in nodes[id].journal.filed() {
      if report.content.target() is some(target) {
        numbers.get(target) is some(number)
          and target.author < nodes.size
          and number < nodes[target.author].journal.filed().size
          and nodes[target.author].journal.filed()[number].stamp < report.stamp
      }
    }
  }
}

proof fn growth_keeps_messages(before: [Node], after: [Node], id: Size) {
  require differ_only_at(before, after, id), after[id].journal.grew_from(before[id].journal)
  claim every message: Message {
    if is_genuine(message, before) { is_genuine(message, after) }
  }
}

// Any step but a release keeps the invariant, if the node has learned nothing false in it.
proof fn step_keeps_consistency(before: [Node], after: [Node], id: Size) {
  require are_consistent(before), differ_only_at(before, after, id)
  require after[id].kept_log_of(before[id])
  require every peer in 0..after.size { knows_the_truth(after[id], after[peer].journal) }
  claim are_consistent(after)
  claim every message: Message {
    if is_genuine(message, before) { is_genuine(message, after) }
  }

  growth_keeps_messages(before, after, id)
  prove every other in 0..after.size {
    knows_the_truth(after[other], after[id].journal)
      and has_waited_for(after[other].journal, after[id].journal)
  }
}

// This is the heart of it: what the release rule checks on one node is true of the peer's disk.
proof fn release_rule_is_enough(node: Node, report: Report, peer: Journal) {
  require knows_the_truth(node, peer)
  require if peer.owner == node.journal.owner { peer == node.journal }
  require node.journal.is_earliest_among(node.latest.size, report), node.may_release(report)
  claim is_settled(
    report,
    node.journal.released[peer.owner] + if peer.owner == report.author { 1 } else { 0 },
    peer,
  )
}

proof fn release_keeps_consistency(before: [Node], after: [Node], id: Size, report: Report) {
  require are_consistent(before), differ_only_at(before, after, id)
  require before[id].journal.is_earliest_among(before.size, report), before[id].may_release(report)
  require after[id].latest == before[id].latest, after[id].journal.owner == id
  require after[id].journal.held == before[id].journal.held
  require after[id].journal.clock == before[id].journal.clock
  require after[id].journal.log == before[id].journal.log + [report]
  require after[id].journal.released
    == before[id].journal.released.with_item_at(report.author, report.number + 1)
  claim are_consistent(after)
  claim every message: Message {
    if is_genuine(message, before) { is_genuine(message, after) }
  }

  // Each earlier release was ahead of all the author's unreleased reports, and this is one of them.
  prove has_waited_for(before[id].journal, before[report.author].journal)

  // So the report belongs at the end of the log.
  prove every earlier in before[id].journal.log { earlier.precedes(report) }
  prove is_in_order(after[id].journal.log)
  prove every peer in 0..after.size { has_waited_for(after[id].journal, after[peer].journal) } by {
    release_rule_is_enough(before[id], report, before[peer].journal)
  }
}

// Where two logs first differ, the one with the later report would have skipped the earlier one.
proof fn logs_agree_up_to(cluster: Cluster, a: NodeId, b: NodeId, size: Int) {
  require a < cluster.nodes.size, b < cluster.nodes.size
  require 0 <= size <= min(cluster.log(a).size, cluster.log(b).size)
  claim every at in 0..size { cluster.log(a)[at] == cluster.log(b)[at] }

  if size == 0 { return }
  logs_agree_up_to(cluster, a, b, size - 1)
  in_a = cluster.log(a)[size - 1]
  in_b = cluster.log(b)[size - 1]
  log_skips_nothing(cluster, a, in_a, in_b)
  log_skips_nothing(cluster, b, in_b, in_a)
}

pub proof fn released_counts_what_is_in_the_log(cluster: Cluster, id: NodeId, author: NodeId) {
  require id < cluster.nodes.size, author < cluster.nodes.size
  claim every number, report in cluster.filed_by(author) {
    cluster.log(id).has(report) == (number < cluster.nodes[id].journal.released[author])
  }
}

proof fn index_covers_the_disk(cluster: Cluster, id: NodeId, target: Reference) {
  require id < cluster.nodes.size
  claim if target.author < cluster.nodes.size {
    every number, report in cluster.nodes[id].journal.held[target.author] {
      if report.is_named_by(target) {
        cluster.numbers.get(target) is some(first) and first <= number
      }
    }
  }

  if target.author >= cluster.nodes.size { return }
  prove knows_the_truth(cluster.nodes[id], cluster.nodes[target.author].journal)
}
