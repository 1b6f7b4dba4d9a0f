import ./drawn_matches { DrawnMatch, Line, Official, Pace, mended_match }
import ./faults { Conditions }
import ./helpers { original }
import ./node { Message }
import ./runs { Run, calm, watch }

// Node 2 files a report, which reaches node 0 and not node 1.
fn half_delivered() -> List<Node> {
  var cluster = Cluster(3)
  cluster.file(2, original("foul"))
  cluster.deliver(cluster.send_next(2) else panic("node 0 is due a message"))
  cluster.nodes
}

fn blamed_for_half_delivered(statuses: [Status], waiter: NodeId) -> List<(NodeId, Status)>? {
  find_holdup(half_delivered(), statuses, waiter)?.culprits
}

// Plays the cues on three devices and a perfect network, and names those that are blamed.
fn blamed_after(cues: Str) -> List<Str> {
  text = "devices ann bob cy\n" + cues.replace("; ", "\n")
  run = Run(text, overtime: 30s).simulation
  expect culprits(run).is_empty() == run.is_complete()
  culprits(run).map(id => Official.all[id].name)
}

type CrashRate = Int where 0 <= it <= 40

// Who one device waits for

test "a peer that can't acknowledge what its silent author never delivered isn't blamed" {
  holdup =
    find_holdup(half_delivered(), [:running, :running, :down], 0) else panic("node 0 is waiting")
  expect holdup.obstacles == [(1, :not_acknowledged)] and holdup.culprits == [(2, :down)]
}

test blamed_for_half_delivered {
  [:running, :running, :running], 0       => [(1, :running)]
  [:running, :down, :running], 0          => [(1, :down)]
  [:running, :disconnected, :down], 0     => [(1, :disconnected), (2, :down)]
  [:running, :running, :disconnected], 2  => [(2, :disconnected)]
  [:recovering, :running, :running], 0    => [(0, :recovering)]
  [:running, :recovering, :recovering], 0 => [(1, :recovering), (2, :recovering)]
  [:recovering, :down, :running], 0       => [(1, :down)]
  [:running, :running, :down], 1          => none
}

test "a peer that has the report is blamed for its own answer, even if the author is down" {
  var cluster = Cluster(3)
  cluster.file(2, original("foul"))
  while cluster.send_next(2) is some(packet) { cluster.deliver(packet) }
  expect find_holdup(cluster.nodes, [:running, :running, :down], 0)?.culprits == [(1, :running)]
}

test "a device that's down waits for nobody, though it has a report next in line" {
  text = "devices ann bob\n0:00 bob disconnect\n0:01 ann report foul\n0:02 ann crash"
  run = Run(text, overtime: 30s).simulation
  expect run.cluster.nodes[0].journal.next_in_line() is not none and holdup_of(run, 0) is none
}

test "a missing answer is put down to a restart for 2 seconds, and then to the network" {
  (id, name) = each((0, "ann"), (1, "bob"))
  (overtime, is_recovering) = each((1999ms, true), (2s, false))
  text = "devices ann bob\n0:00 ann report foul\n0:10 {name} restart"
  run = Run(text, Conditions { ..calm, loss: 100.0 }, overtime: overtime)

  culprit: (NodeId, Status) = if is_recovering { (id, :recovering) } else { (1, :running) }
  expect holdup_of(run.simulation, 0)?.culprits == [culprit]
}

test "on a perfect network, messages are only called late while one is really on its way" (
  lines: List<Line>,
  seed: u64,
  crash: CrashRate,
) {
  set_time_limit(120s)
  text = mended_match(lines.filter(line => line.verb != :disconnect)).text
  conditions = Conditions { ..calm, crash: F64(crash), downtime: 1s }
  var received = List<Message>(), offered = Set<(NodeId, NodeId, Int)>()
  watch(text, conditions, seed, 10s, (simulation, entries) => {
    for entry in entries {
      if entry.happening is :received(message) { received.push(message) }
      if entry.happening is :sent(message, _) {
        for report in message.reports { offered.add((message.to, report.author, report.number)) }
      }
    }

    in_flight = simulation.cluster.in_flight
    for waiter in 0..simulation.devices.size {
      Holdup { report, obstacles, culprits } = holdup_of(simulation, waiter) else continue
      for (peer, status) in culprits {
        if status != :running { continue }

        // A report that didn't fit in a message is late too, until the next resend.
        is_unacknowledged = obstacles.has((peer, :not_acknowledged))
        was_offered = if is_unacknowledged {
          offered.has((peer, report.author, report.number))
        } else {
          offered.has((waiter, peer, simulation.cluster.nodes[waiter].journal.held[peer].size))
        }

        expect not was_offered
          or in_flight.any((_, message) => message.from == peer or message.to == peer)

        // An acknowledgment that arrived wasn't late or lost, even if the waiter has forgotten it.
        expect not is_unacknowledged or not received.any(message => {
          (message.from, message.to) == (peer, waiter)
            and message.acknowledgment.counts[report.author] > report.number
        })
      }
    }
  })
}

// Who holds up the whole run

test "a silent device that holds nothing up isn't blamed" {
  leave = each("crash", "disconnect")
  expect blamed_after("0:01 ann report foul; 0:02 cy {leave}") == []

  // Ann has Cy's acknowledgment, but not Bob's. Cy leaves after releasing the report.
  waiting = "0:00 bob disconnect; 0:01 cy report foul; 0:02 ann disconnect; 0:03 bob reconnect"
  expect blamed_after("{waiting}; 0:05 cy {leave}") == ["ann"]

  // She only needs Cy again if a crash makes her forget that acknowledgment.
  expect blamed_after("{waiting}; 0:05 cy {leave}; 0:06 ann crash") == ["ann", "cy"]
}

test "a silent device is blamed if one that's down will need its answer" {
  leave = each("crash", "disconnect")

  // Bob's official has a report that can't be filed yet, and Cy will have to acknowledge it.
  expect blamed_after("0:01 ann report foul; 0:02 cy {leave}; 0:03 bob crash; 0:04 bob report goal")
    == ["bob", "cy"]

  // Bob crashes before the acknowledgments reach him, and Cy leaves after releasing the report.
  expect blamed_after("0:01 bob report foul; 0:01.002 bob crash; 0:02 cy {leave}") == ["bob", "cy"]
}

test "a silent device is blamed for an answer that only a later report needs" {
  // Ann has Cy's acknowledgment of the foul, which is next in line, but not of the goal.
  waiting = "0:00 bob disconnect; 0:01 cy report foul; 0:02 ann disconnect; 0:03 bob reconnect"
  expect blamed_after("{waiting}; 0:02.001 cy report goal; 0:05 cy crash") == ["ann", "cy"]
}

test "a silent device with a complete log is blamed once its answer is needed" {
  leave = each("crash", "disconnect")
  expect blamed_after("0:01 cy report foul; 0:01.002 cy crash; 0:02 ann {leave}; 0:03 cy restart")
    == ["ann"]
}

test "every silent device that's behind is blamed, in order of name" {
  expect blamed_after("0:01 cy crash; 0:02 ann disconnect; 0:03 bob report foul") == ["ann", "cy"]
  expect blamed_after("0:01 cy crash; 0:02 ann disconnect; 0:03 ann report foul") == ["ann", "cy"]

  // Ann is only waiting for Cy, and Bob is behind only with his own log.
  expect blamed_after("0:01 cy crash; 0:02 ann report foul; 0:03 bob crash") == ["bob", "cy"]
}

test "a kept correction is something left to file, so its device is blamed if it's silent" {
  kept = "0:01 bob crash; 0:02 bob report foul; 0:03 ann withdraw bob 0:02"
  expect blamed_after(kept) == ["bob"]
  expect blamed_after("{kept}; 0:04 ann {each("crash", "disconnect")}") == ["ann", "bob"]
  expect blamed_after("0:01 bob report foul; 0:02 ann crash; 0:03 ann withdraw bob 0:01") == ["ann"]
}

test "a run that doesn't finish blames someone, and only devices that were left silent" (
  lines: List<Line>,
  seed: u64,
) {
  // With few reports, a device is often silent without being behind.
  plain_lines =
    lines.map(line => Line { ticks: line.ticks, official: line.official, verb: line.verb })
  kick_off = Line { ticks: 0, official: :ann, verb: :report }
  text = DrawnMatch([kick_off] + plain_lines, :fast, text_count: 1).text
  var is_down = [false; 3], is_cut_off = [false; 3]
  for line in lines.sorted_by(each_line => each_line.ticks) {
    id = Pace.fast.device_of(line.official)
    if line.verb is :crash | :restart { is_down[id] = line.verb == :crash }
    if line.verb is :disconnect | :reconnect { is_cut_off[id] = line.verb == :disconnect }
  }

  conditions = Conditions { loss: 20.0, repeat: 20.0, delay: 50ms, crash: 0.0, downtime: 1ms }
  var announced = List<Holdup?>.filled(3, none)
  run = watch(text, conditions, seed, 30s, (_, entries) => {
    for entry in entries {
      if entry.happening is :waiting(holdup) { announced[entry.device] = holdup }
    }
  })

  expect culprits(run).is_empty() == run.is_complete()
  expect culprits(run).all(id => is_down[id] or is_cut_off[id])

  // Each wait that has lasted was also announced as the run went on.
  for id in 0..3 {
    if holdup_of(run, id) is some(holdup) { expect announced[id] == holdup }
  }
}
