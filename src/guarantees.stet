// What the officials can rely on, in any state that a cluster can reach. That a log only grows at
// its end is claimed on the type itself.
part of cluster

// Two logs never differ: one is the other, or the start of it.
pub proof fn logs_agree(cluster: Cluster, a: NodeId, b: NodeId) {
  require a < cluster.nodes.size, b < cluster.nodes.size
  claim cluster.log(a).is_prefix_of(cluster.log(b)) or cluster.log(b).is_prefix_of(cluster.log(a))

  logs_agree_up_to(cluster, a, b, min(cluster.log(a).size, cluster.log(b).size))
}

pub proof fn log_is_ordered_without_repeats(cluster: Cluster, id: NodeId, i: Size, j: Size) {
  require id < cluster.nodes.size, i < j < cluster.log(id).size

  spec first = cluster.log(id)[i]
  spec second = cluster.log(id)[j]
  claim first.stamp < second.stamp or (first.stamp == second.stamp and first.author < second.author)
  claim first.author != second.author or first.number != second.number
}

// A report is never overtaken, even one that's still in flight or on a crashed device.
pub proof fn log_skips_nothing(cluster: Cluster, id: NodeId, released: Report, filed: Report) {
  require id < cluster.nodes.size, cluster.log(id).has(released)
  require filed.author < cluster.nodes.size, cluster.filed_by(filed.author).has(filed)
  claim if not released.precedes(filed) { cluster.log(id).has(filed) }
}

pub proof fn log_has_only_what_was_filed(cluster: Cluster, id: NodeId, released: Report) {
  require id < cluster.nodes.size, cluster.log(id).has(released)
  claim released.author < cluster.nodes.size and cluster.filed_by(released.author).has(released)
}

// A released report is on every disk. So while any device lacks a report, every log waits for it.
pub proof fn log_waits_for_everyone(cluster: Cluster, id: NodeId, released: Report) {
  require id < cluster.nodes.size, cluster.log(id).has(released)
  claim every node in cluster.nodes { holds(node.journal.held, released) }

  prove every peer in 0..cluster.nodes.size {
    holds(cluster.nodes[peer].journal.held, released)
  } by {
    prove knows_the_truth(cluster.nodes[id], cluster.nodes[released.author].journal)
  }
}

pub proof fn correction_follows_its_original(cluster: Cluster, id: NodeId, position: Size) {
  require id < cluster.nodes.size, position < cluster.log(id).size
  claim if cluster.log(id)[position].content is :amendment(_, target, _) | :withdrawal(target) {
    any earlier in 0..position { cluster.log(id)[earlier].is_named_by(target) }
  }

  correction = cluster.log(id)[position]
  target = correction.content.target() else return
  log_has_only_what_was_filed(cluster, id, correction)

  // The original has a lower stamp, and no log skips a report.
  original = cluster.filed_by(target.author)[cluster.numbers[target]]
  log_skips_nothing(cluster, id, correction, original)
}
