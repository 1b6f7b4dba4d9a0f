// The steps of `recover`. First each author gets its reports onto every disk. Then each node asks
// for the acknowledgments that it lacks, and releases its reports one by one.
part of recovery

// Each round trip raises the count of reports that the author knows the peer to have.
fn spread_reports(edit cluster: Cluster, author: NodeId) {
  proved require author < cluster.nodes.size
  claim terminates
  claim never panics except [one_more]
  claim has_only_talked(cluster, old cluster) and is_spread(cluster, author)

  filed = cluster.nodes[author].journal.held[author].size
  for peer in 0..cluster.nodes.size {
    invariant has_only_talked(cluster, old cluster)
    invariant every done in 0..peer { held_count(cluster, done, author) == filed }

    spec start = cluster
    for round in 0..filed {
      invariant has_only_talked(cluster, start)
      invariant round <= delivered_count(cluster, author, peer) <= held_count(cluster, peer, author)

      if cluster.nodes[peer].journal.held[author].size == filed { break }
      ask(edit cluster, author, peer)
    }
  }
}

fn release_everything(edit cluster: Cluster, id: NodeId) {
  proved require id < cluster.nodes.size and is_all_spread(cluster)
  claim terminates
  claim never panics except [one_more]
  claim has_grown(cluster, old cluster) and is_all_released(cluster, id)

  while cluster.nodes[id].journal.next_in_line() is some(next) {
    invariant has_grown(cluster, old cluster) and is_all_spread(cluster)
    invariant unreleased_count(cluster, id) >= 0
    decreases unreleased_count(cluster, id)

    spec before = cluster
    collect_answers(edit cluster, id, next)
    released = cluster.release_next(id) else never
    proof sum_differs_at(
      range_list(0, cluster.nodes.size),
      released.author,
      author => unreleased(before, id, author),
      author => unreleased(cluster, id, author),
    )
  }
}

// Asks each peer that holds up the next report in line.
fn collect_answers(edit cluster: Cluster, id: NodeId, next: Report) {
  proved require id < cluster.nodes.size and is_all_spread(cluster)
  proved require cluster.nodes[id].journal.is_earliest_among(cluster.nodes.size, next)
  claim terminates
  claim never panics except [one_more]
  claim has_only_talked(cluster, old cluster) and is_all_spread(cluster)
  claim cluster.nodes[id].journal.is_earliest_among(cluster.nodes.size, next)
  claim cluster.nodes[id].may_release(next)

  for peer in 0..cluster.nodes.size {
    invariant has_only_talked(cluster, old cluster) and is_all_spread(cluster)
    invariant cluster.nodes[id].journal.is_earliest_among(cluster.nodes.size, next)
    invariant every done in 0..peer { not cluster.nodes[id].waits_for(done, next) }

    if cluster.nodes[id].obstacle(peer, next) is none { continue }
    spec before = cluster
    ask(edit cluster, id, peer)
    prove is_all_spread(cluster)
    prove cluster.nodes[id].latest[peer].stamp > next.stamp
    prove cluster.nodes[id].is_cleared_by(peer, next)
    prove every done in 0..peer { done == id or before.nodes[id].is_cleared_by(done, next) }
  }
}

// The asker resends, and gets the peer's answer.
fn ask(edit cluster: Cluster, asker: NodeId, peer: NodeId) {
  proved require asker < cluster.nodes.size and peer < cluster.nodes.size
  proved require cluster.nodes[asker].needs_answer_from(peer)
  claim terminates
  claim never panics except [one_more]
  claim has_only_talked(cluster, old cluster)
  claim every other in 0..cluster.nodes.size {
    if other != peer {
      cluster.nodes[asker].latest[other] == old cluster.nodes[asker].latest[other]
    }
  }

  claim cluster.nodes[asker].latest[peer].stamp > old cluster.nodes[asker].journal.clock
  claim every author in 0..cluster.nodes.size {
    cluster.nodes[asker].latest[peer].counts[author] == held_count(cluster, peer, author)
  }

  claim if delivered_count(old cluster, asker, peer) < cluster.filed_by(asker).size {
    delivered_count(old cluster, asker, peer) < held_count(cluster, peer, asker)
  }

  cluster.resend(asker)
  pass_on(edit cluster, asker, peer)
  pass_on(edit cluster, peer, asker)
}

// Delivers the message that the sender owes the receiver. Any others that it sends stay in flight.
fn pass_on(edit cluster: Cluster, sender: NodeId, receiver: NodeId) {
  proved require sender < cluster.nodes.size and receiver < cluster.nodes.size
  proved require cluster.nodes[sender].owes(receiver)
  claim terminates
  claim never panics except [one_more]
  claim has_only_talked(cluster, old cluster)
  claim every id in 0..cluster.nodes.size {
    every peer in 0..cluster.nodes.size {
      if id != receiver or peer != sender {
        cluster.nodes[id].latest[peer] == old cluster.nodes[id].latest[peer]
      }
    }
  }

  claim if (old cluster).nodes[sender].will_ask(receiver) { cluster.nodes[receiver].owes(sender) }
  claim cluster.nodes[receiver].latest[sender].stamp > old cluster.nodes[sender].journal.clock
  claim cluster.nodes[receiver].journal.clock > old cluster.nodes[sender].journal.clock
  claim every author in 0..cluster.nodes.size {
    cluster.nodes[receiver].latest[sender].counts[author] == held_count(cluster, sender, author)
  }

  claim if delivered_count(old cluster, sender, receiver) < cluster.filed_by(sender).size {
    delivered_count(old cluster, sender, receiver) < held_count(cluster, receiver, sender)
  }

  packet = send_until(edit cluster, sender, receiver)
  spec delivered = delivered_count(old cluster, sender, receiver)
  prove delivered == delivered_count(cluster, sender, receiver)
  prove delivered <= held_count(cluster, receiver, sender)
  prove if delivered < cluster.filed_by(sender).size {
    cluster.in_flight[packet].reports.first()?.number == delivered
  }

  cluster.deliver(packet)
}

// Has the sender send until it gets to its message for the receiver, and returns that one.
fn send_until(edit cluster: Cluster, sender: NodeId, receiver: NodeId) -> PacketId {
  proved require sender < cluster.nodes.size and receiver < cluster.nodes.size
  proved require cluster.nodes[sender].owes(receiver)
  claim terminates
  claim never panics except [one_more]
  claim has_only_sent(cluster, old cluster, sender)
  claim cluster.in_flight.get(result) is some(message)
    and message.from == sender
    and message.to == receiver
    and message.is_up_to_date_with(cluster.nodes[sender])
    and message.acknowledgment.stamp > old cluster.nodes[sender].journal.clock
    and message.wants_reply == (old cluster).nodes[sender].will_ask(receiver)

  loop {
    invariant has_only_sent(cluster, old cluster, sender)
    invariant cluster.nodes[sender].owes(receiver)
    invariant cluster.nodes[sender].will_ask(receiver)
      == (old cluster).nodes[sender].will_ask(receiver)
    decreases cluster.nodes[sender].owed_count()

    packet = cluster.send_next(sender) else never
    if cluster.in_flight.get(packet)?.to == receiver { return packet }
  }
}

spec fn held_count(cluster: Cluster, id: Int, author: Int) -> Int {
  cluster.nodes[id].journal.held[author].size
}

// How many of its reports the author knows that the peer has.
spec fn delivered_count(cluster: Cluster, author: Int, peer: Int) -> Int {
  node = cluster.nodes[author]
  max(node.latest[peer].counts[author], node.journal.released[author])
}

// Every disk has all of this author's reports.
spec fn is_spread(cluster: Cluster, author: Int) -> Bool {
  every id in 0..cluster.nodes.size {
    held_count(cluster, id, author) == cluster.filed_by(author).size
  }
}

spec fn is_all_spread(cluster: Cluster) -> Bool {
  every author in 0..cluster.nodes.size { is_spread(cluster, author) }
}

spec fn is_all_released(cluster: Cluster, id: Int) -> Bool {
  every author in 0..cluster.nodes.size {
    cluster.nodes[id].journal.released[author] == held_count(cluster, id, author)
  }
}

spec fn unreleased(cluster: Cluster, id: Int, author: Int) -> Int {
  if 0 <= author < cluster.nodes.size {
    cluster.filed_by(author).size - cluster.nodes[id].journal.released[author]
  } else {
    0
  }
}

spec fn unreleased_count(cluster: Cluster, id: Int) -> Int {
  range_list(0, cluster.nodes.size).sum(author => unreleased(cluster, id, author))
}

// Nothing has been filed, and no disk or log has lost a report.
spec fn has_grown(cluster: Cluster, earlier: Cluster) -> Bool {
  cluster.has_same_filings_as(earlier) and every id in 0..cluster.nodes.size {
    cluster.nodes[id].journal.grew_from(earlier.nodes[id].journal)
      and every author in 0..cluster.nodes.size {
        cluster.nodes[id].journal.released[author] >= earlier.nodes[id].journal.released[author]
      }
  }
}

// Nothing has been filed or released, and no disk has lost a report.
spec fn has_only_talked(cluster: Cluster, earlier: Cluster) -> Bool {
  cluster.has_same_filings_as(earlier)
    and every id in 0..cluster.nodes.size { cluster.nodes[id].kept_log_of(earlier.nodes[id]) }
}

spec fn has_only_sent(cluster: Cluster, earlier: Cluster, sender: Int) -> Bool {
  differ_only_at(earlier.nodes, cluster.nodes, sender)
    and cluster.nodes[sender].kept_log_of(earlier.nodes[sender])
    and cluster.nodes[sender].journal.held == earlier.nodes[sender].journal.held
    and cluster.nodes[sender].latest == earlier.nodes[sender].latest
}
