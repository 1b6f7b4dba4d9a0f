// All the devices, and the messages between them. Its methods are everything that can happen to
// them, and a caller may use them in any order, so the caller plays the network and the power.
// What's claimed here therefore holds whatever is lost, delayed, repeated or crashed.
part guarantees, proofs/cluster

import ./journal { Journal, holds, one_more }
import ./node { Message, Node }
import ./report { Content, NodeId, Reference, Report }

// Identifies one copy of a message while it's in flight.
pub type PacketId = Int

pub type Cluster {
  pub readonly nodes: List<Node>,
  pub readonly in_flight: Map<PacketId, Message>,
  next_packet: PacketId,

  // The number of each original that's been filed. It only saves searching a node's disk.
  numbers: Map<Reference, Size>,
}
  claim are_consistent(@nodes)
  claim every _, message in @in_flight { is_genuine(message, @nodes) }
  claim is_index_of(@numbers, @nodes) and are_corrections_later(@nodes, @numbers)
  claim every packet, _ in @in_flight { packet <= @next_packet }

  // A released report is never reordered or dropped: a log only ever grows at its end.
  claim every method {
    @nodes.size == old @nodes.size
      and every id in 0..@nodes.size { (old self).log(id).is_prefix_of(@log(id)) }
  }

pub spec fn Cluster.log(self, id: Int) -> [Report] { @nodes[id].journal.log }
pub spec fn Cluster.filed_by(self, id: Int) -> [Report] { @nodes[id].journal.filed() }

pub spec fn differ_only_at(before: [Node], after: [Node], id: Int) -> Bool {
  0 <= id < before.size and after.size == before.size and every other in 0..before.size {
    if other != id { after[other] == before[other] }
  }
}

pub spec fn Cluster.has_same_filings_as(self, earlier: Cluster) -> Bool {
  @nodes.size == earlier.nodes.size
    and every id in 0..@nodes.size { @filed_by(id) == earlier.filed_by(id) }
}

// These are the same messages in flight, but for that one packet.
pub spec fn Cluster.has_same_packets_as(self, earlier: Cluster, except: PacketId) -> Bool {
  every packet: PacketId {
    packet == except or @in_flight.get(packet) == earlier.in_flight.get(packet)
  }
}

pub fn Cluster.new(node_count: Size) -> Cluster {
  claim result.nodes.size == node_count
  claim every id in 0..node_count { result.filed_by(id).size == 0 }

  nodes = List.filled_by(node_count, id => Node(Journal(id, node_count)))
  Cluster { nodes, in_flight: Map(), next_packet: 0, numbers: Map() }
}

// The node's log has every report that any node has filed.
pub spec fn Cluster.has_released_everything(self, id: Int) -> Bool {
  every author in 0..@nodes.size {
    every report in @filed_by(author) { @log(id).has(report) }
  }
}

pub fn Cluster.is_caught_up(self, id: NodeId) -> Bool {
  require id < @nodes.size
  claim result == @has_released_everything(id)

  released = @nodes[id].journal.released
  for author, node in @nodes {
    // A log has just those of an author's reports that are counted as released.
    proof released_counts_what_is_in_the_log(self, id, author)
    if released[author] < node.journal.held[author].size { return false }
  }

  true
}

// Returns what every node has released. That's the shortest log, which is the start of the others.
pub fn Cluster.common_log(self) -> [Report] {
  require @nodes.size > 0
  claim every id in 0..@nodes.size { result.is_prefix_of(@log(id)) }
  claim every report: Report {
    result.has(report) == every id in 0..@nodes.size { @log(id).has(report) }
  }

  slowest = @nodes.find_min_by(node => node.journal.log.size) else never
  prove every id in 0..@nodes.size { @log(slowest).is_prefix_of(@log(id)) } by {
    logs_agree(self, slowest, id)
  }

  @nodes[slowest].journal.log
}

// A correction can only be filed by a node that holds its original, whether released or not.
pub fn Cluster.can_file(self, id: NodeId, content: Content) -> Bool {
  require id < @nodes.size
  claim result == match content {
    :original(_, _) => true
    :amendment(_, target, _) | :withdrawal(target) => target.author < @nodes.size
      and any report in @nodes[id].journal.held[target.author] { report.is_named_by(target) }
  }

  target = content.target() else return true
  proof index_covers_the_disk(self, id, target)
  @numbers.get(target) is some(number) and number < @nodes[id].journal.held[target.author].size
}

pub fn Cluster.file(edit self, id: NodeId, content: Content) -> ignorable Report {
  require id < @nodes.size, @can_file(id, content)
  claim never panics except [one_more]
  claim result.content.value == content and @filed_by(id) == (old self).filed_by(id) + [result]
  claim every other in 0..@nodes.size {
    if other != id { @filed_by(other) == (old self).filed_by(other) }
  }

  report = @nodes[id].file(content)
  if report.reference() is some(reference) and not @numbers.has(reference) {
    @numbers[reference] = report.number
  }

  proof step_keeps_consistency(old @nodes, @nodes, id)
  report
}

pub fn Cluster.release_next(edit self, id: NodeId) -> Report? {
  require id < @nodes.size
  claim never panics
  claim @has_same_filings_as(old self)
  claim @log(id) == (old self).log(id) + if result is some(report) { [report] } else { [] }

  // The next report in line is released just when the node's rule allows it.
  claim differ_only_at(old @nodes, @nodes, id)
    and @nodes[id].journal.grew_from(old @nodes[id].journal)
  claim if result is some(report) {
    (old @nodes[id]).journal.is_earliest_among(@nodes.size, report)
      and (old @nodes[id]).may_release(report)
      and @nodes[id].journal.released
        == (old @nodes[id].journal.released).with_item_at(report.author, report.number + 1)
  } else {
    not ((old @nodes[id]).journal.next_in_line() is some(next)
      and (old @nodes[id]).may_release(next))
  }

  released = @nodes[id].release_next()
  proof if released is some(report) { release_keeps_consistency(old @nodes, @nodes, id, report) }
  released
}

pub fn Cluster.resend(edit self, id: NodeId) {
  require id < @nodes.size
  claim never panics
  claim @has_same_filings_as(old self)
  claim every peer in 0..@nodes.size {
    if (old @nodes[id]).needs_answer_from(peer) { @nodes[id].will_ask(peer) }
  }

  @nodes[id].resend()
}

// Wipes out all that the node knows, apart from its disk.
pub fn Cluster.crash(edit self, id: NodeId) {
  require id < @nodes.size
  claim never panics
  claim @has_same_filings_as(old self)
  claim @nodes[id].journal == old @nodes[id].journal and @nodes[id].has_only_its_disk()
  claim differ_only_at(old @nodes, @nodes, id) and @in_flight == old @in_flight

  edit node = @nodes[id]
  node = Node(node.journal)
}

// Puts the node's next message in flight, if it has one to send.
pub fn Cluster.send_next(edit self, id: NodeId) -> PacketId? {
  require id < @nodes.size
  claim never panics except [one_more]
  claim @has_same_filings_as(old self)
  claim if result is some(packet) {
    not (old @in_flight).has(packet)
      and @in_flight.get(packet)?.from == id
      and @has_same_packets_as(old self, except: packet)
  } else {
    @in_flight == old @in_flight
      and every peer in 0..@nodes.size { not (old @nodes[id]).owes(peer) }
  }

  // No peer has acknowledged more reports than this node has filed, so a message can start there.
  prove every peer in 0..@nodes.size { @nodes[id].latest[peer].counts[id] <= @filed_by(id).size }

  next = @nodes[id].next_message()
  message = try next
  @next_packet = one_more(@next_packet)
  @in_flight[@next_packet] = message
  @next_packet
}

// Puts another copy of a message in flight.
pub fn Cluster.repeat(edit self, packet: PacketId) -> PacketId {
  require @in_flight.has(packet)
  claim never panics except [one_more]
  claim @has_same_filings_as(old self) and @nodes == old @nodes
  claim not (old @in_flight).has(result) and @in_flight.get(result) == (old @in_flight).get(packet)
  claim @has_same_packets_as(old self, except: result)

  message = @in_flight.get(packet) else never
  @next_packet = one_more(@next_packet)
  @in_flight[@next_packet] = message
  @next_packet
}

pub fn Cluster.lose(edit self, packet: PacketId) {
  require @in_flight.has(packet)
  claim never panics
  claim @has_same_filings_as(old self) and @nodes == old @nodes
  claim not @in_flight.has(packet) and @has_same_packets_as(old self, except: packet)

  _ = @in_flight.swap_remove(packet) else never
}

// Returns the reports that are new on the receiver's disk.
pub fn Cluster.deliver(edit self, packet: PacketId) -> ignorable List<Report> {
  require @in_flight.has(packet)
  claim never panics except [one_more]
  claim @has_same_filings_as(old self)
  claim not @in_flight.has(packet) and @has_same_packets_as(old self, except: packet)
  claim (old @in_flight).get(packet) is some(message)
    and differ_only_at(old @nodes, @nodes, message.to)
    and @nodes[message.to].journal.clock > message.acknowledgment.stamp
    and @nodes[message.to].has_taken_in(message, old @nodes[message.to])

  message = @in_flight.swap_remove(packet) else never
  new_reports = @nodes[message.to].receive(message)
  proof step_keeps_consistency(old @nodes, @nodes, message.to)
  new_reports
}
