import random
import ./helpers { original }
import ./recovery

// Checks the logs against a plain model: a list of every report that was filed, in sorted order.
type Trial { cluster: Cluster, filed: List<Report> = [], seen: List<List<Report>> }

fn Trial.new(node_count: Size) -> Trial {
  Trial { cluster: Cluster(node_count), seen: List.filled(node_count, List<Report>()) }
}

fn Trial.agreed_order(self) -> List<Report> {
  @filed.sorted_by(report => (report.stamp, report.author))
}

fn Trial.release(edit self, id: NodeId) -> Bool {
  report = @cluster.release_next(id) else return false
  expect @agreed_order()[@seen[id].size] == report
  expect @cluster.nodes.all(node => node.journal.held[report.author].has(report))
  if report.content.target() is some(target) {
    expect @seen[id].any(earlier => earlier.reference() == target)
  }

  @seen[id].push(report)
  true
}

// Files a report, or tries a correction. There are few times, so that they're often the same.
fn Trial.file_at_random(edit self, id: NodeId, edit rng: random.Rng) {
  target = Reference { author: rng.below(@cluster.nodes.size), made_at: rng.below(3) * 1s }
  content: Content = match rng.below(4) {
    0 => :amendment(3s, target, "amendment {@filed.size}")
    1 => :withdrawal(target)
    else => :original(target.made_at, "report {@filed.size}")
  }

  on_disk = @cluster.nodes[id].journal.held[target.author]
  is_held = on_disk.any(report => report.content is :original(at, _) and at == target.made_at)
  expect @cluster.can_file(id, content) == (is_held or content is :original(_, _))
  if @cluster.can_file(id, content) { @filed.push(@cluster.file(id, content)) }
}

// Takes any step at all. It picks packets at random, so some stay in flight for a very long time.
fn Trial.take_random_step(edit self, edit rng: random.Rng) {
  id = Size(rng.below(@cluster.nodes.size))
  packet = rng.choice(@cluster.in_flight.keys())
  match (rng.below(100), packet) {
    (0..=2, _) => @filed.push(@cluster.file(id, original("report {@filed.size}")))
    (3..=4, _) => @cluster.crash(id)
    (5..=9, _) => @cluster.resend(id)
    (10..=14, some(chosen)) => _ = @cluster.repeat(chosen)
    (15..=19, some(chosen)) => @cluster.lose(chosen)
    (20..=49, some(chosen)) => @cluster.deliver(chosen)
    (50..=69, _) => _ = @release(id)
    (70..=72, _) => @file_at_random(id, edit rng)
    else => _ = @cluster.send_next(id)
  }
}

// Has every node resend, and then delivers messages until none has anything more to say.
fn Trial.run_calm_round(edit self) {
  for id in 0..@seen.size { @cluster.resend(id) }
  loop {
    for id in 0..@seen.size {
      while @release(id) {}
      while @cluster.send_next(id) is not none {}
    }

    if @cluster.in_flight.is_empty() { return }
    for packet in @cluster.in_flight.keys() { @cluster.deliver(packet) }
  }
}

type NodeCount = Int where 1 <= it <= 5
type Backlog = Int where 0 <= it <= 80

test "after any mix of faults, a calm network brings every log to the agreed order" (
  seed: u32,
  node_count: NodeCount,
  backlog: Backlog,
) {
  var rng = random.new(seed), trial = Trial(node_count)
  for _ in 0..backlog {
    trial.filed.push(trial.cluster.file(node_count - 1, original("backlog")))
  }

  for _ in 0..600 { trial.take_random_step(edit rng) }
  for _ in 0..4 { trial.run_calm_round() }

  for id, node in trial.cluster.nodes {
    expect trial.seen[id] == trial.agreed_order() and node.journal.log == trial.seen[id]
  }
}

test "after any mix of faults, the proved way to recover ends in the agreed order" (
  seed: u32,
  node_count: NodeCount,
  backlog: Backlog,
) {
  var rng = random.new(seed), trial = Trial(node_count)
  for _ in 0..backlog { trial.filed.push(trial.cluster.file(0, original("backlog"))) }
  for _ in 0..200 { trial.take_random_step(edit rng) }

  recovery.recover(edit trial.cluster)
  for node in trial.cluster.nodes { expect node.journal.log == trial.agreed_order() }
}

test "a delivery returns just the reports that are new on the receiver's disk" {
  var cluster = Cluster(2)
  foul = cluster.file(0, original("foul"))
  first = cluster.send_next(0) else panic("node 1 is due the foul")
  goal = cluster.file(0, original("goal"))
  both = cluster.send_next(0) else panic("node 1 is due both reports")
  repeated = cluster.repeat(both)

  expect cluster.deliver(first) == [foul]
  expect cluster.deliver(both) == [goal]
  expect cluster.deliver(repeated) == []
}

test "a crash keeps the disk, and forgets acknowledgments and unsent messages" {
  var cluster = Cluster(2)
  cluster.file(0, original("foul"))
  cluster.deliver(cluster.send_next(0) else panic("node 1 is due the report"))
  disk = cluster.nodes[1].journal

  var spared = copy cluster
  expect spared.release_next(1) is not none and spared.send_next(1) is not none

  cluster.crash(1)
  expect cluster.nodes[1].journal == disk
  expect cluster.release_next(1) is none and cluster.send_next(1) is none
}

test "a node can file a correction once the original is on its disk, even after a crash" {
  var cluster = Cluster(3)
  withdrawal = Content.withdrawal(Reference { author: 0, made_at: 5s })
  expect not cluster.can_file(0, withdrawal)
  cluster.file(0, :original(5s, "foul"))
  expect cluster.can_file(0, withdrawal) and not cluster.can_file(1, withdrawal)

  cluster.deliver(cluster.send_next(0) else panic("node 1 is due the report"))
  cluster.crash(1)
  expect cluster.release_next(1) is none
  expect cluster.can_file(1, withdrawal) and not cluster.can_file(2, withdrawal)
}
