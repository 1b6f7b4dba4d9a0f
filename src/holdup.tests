import ./cluster { Cluster }
import ./helpers { original }

// Node 2 files a report, which reaches node 0 and not node 1.
fn half_delivered() -> List<Node> {
  var cluster = Cluster(3)
  cluster.file(2, original("foul"))
  cluster.deliver(cluster.send_next(2) else panic("node 0 is due a message"))
  cluster.nodes
}

fn culprits(statuses: [Status], waiter: NodeId) -> List<(NodeId, Status)>? {
  find(half_delivered(), statuses, waiter)?.culprits
}

test "a peer that can't acknowledge what its silent author never delivered isn't blamed" {
  holdup = find(half_delivered(), [:running, :running, :down], 0) else panic("node 0 is waiting")
  expect holdup.obstacles == [(1, :not_acknowledged)] and holdup.culprits == [(2, :down)]
}

test culprits {
  [:running, :running, :running], 0       => [(1, :running)]
  [:running, :down, :running], 0          => [(1, :down)]
  [:running, :disconnected, :down], 0     => [(1, :disconnected), (2, :down)]
  [:running, :running, :disconnected], 2  => [(2, :disconnected)]
  [:recovering, :running, :running], 0    => [(0, :recovering)]
  [:running, :recovering, :recovering], 0 => [(1, :recovering), (2, :recovering)]
  [:recovering, :down, :running], 0       => [(1, :down)]
  [:running, :running, :down], 1          => none
}

test "a peer that has the report is blamed for its own answer, even if the author is down" {
  var cluster = Cluster(3)
  cluster.file(2, original("foul"))
  while cluster.send_next(2) is some(packet) { cluster.deliver(packet) }
  expect find(cluster.nodes, [:running, :running, :down], 0)?.culprits == [(1, :running)]
}
