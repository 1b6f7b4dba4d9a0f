// All the devices, and the messages between them. Its methods are everything that can happen to
// them, and a caller may use them in any order, so the caller plays the network and the power.
import ./journal { Journal }
import ./node { Message, Node }
import ./report { NodeId, Report }

// Identifies one copy of a message while it's in flight.
pub type PacketId = Int

pub type Cluster {
  pub readonly nodes: List<Node>,
  pub readonly in_flight: Map<PacketId, Message>,
  next_packet: PacketId,
}

pub fn Cluster.new(node_count: Size) -> Cluster {
  nodes = List.filled_by(node_count, id => Node(Journal(id, node_count)))
  Cluster { nodes, in_flight: Map(), next_packet: 0 }
}

pub fn Cluster.file(edit self, id: NodeId, text: Str) -> ignorable Report { @nodes[id].file(text) }

pub fn Cluster.release_next(edit self, id: NodeId) -> Report? { @nodes[id].release_next() }

pub fn Cluster.resend(edit self, id: NodeId) { @nodes[id].resend() }

// Wipes out all that the node knows, apart from its disk.
pub fn Cluster.crash(edit self, id: NodeId) {
  edit node = @nodes[id]
  node = Node(node.journal)
}

// Puts the node's next message in flight, if it has one to send.
pub fn Cluster.send_next(edit self, id: NodeId) -> PacketId? {
  message = try @nodes[id].next_message()
  @next_packet += 1
  @in_flight[@next_packet] = message
  @next_packet
}

// Puts another copy of a message in flight.
pub fn Cluster.repeat(edit self, packet: PacketId) -> PacketId {
  message = @in_flight.get(packet) else panic("the packet isn't in flight")
  @next_packet += 1
  @in_flight[@next_packet] = message
  @next_packet
}

pub fn Cluster.lose(edit self, packet: PacketId) {
  _ = @in_flight.swap_remove(packet) else panic("the packet isn't in flight")
}

pub fn Cluster.deliver(edit self, packet: PacketId) {
  message = @in_flight.swap_remove(packet) else panic("the packet isn't in flight")
  @nodes[message.to].receive(message)
}
