import ./device { Status }
import ./drawn_matches { DrawnMatch, Line, Official, mended_match }
import ./faults { Conditions }
import ./helpers { text_of }
import ./match_time
import ./report { Reference }
import ./runs { Run, Weather, calm, stormy, watch }

// What the device was seen to release, which doesn't rely on what its journal says.
fn Run.released_by(self, id: NodeId) -> List<Report> {
  @entries.filter_map(entry => match entry.happening {
    :released(_, report) if entry.device == id => some(report)
    else => none
  })
}

fn Run.texts_released_by(self, id: NodeId) -> List<Text> {
  @released_by(id).map(report => text_of(report))
}

// Pairs each entry with the status that its device had just before, going by the timeline alone.
fn Run.entries_with_status(self) -> List<(Entry, Status)> {
  var is_down = List.filled(@simulation.devices.size, false), is_cut_off = copy is_down
  @entries.map(entry => {
    id = entry.device
    status: Status = if is_down[id] {
      :down
    } else if is_cut_off[id] {
      :disconnected
    } else {
      :running
    }

    if entry.happening is :crashed | :restarted { is_down[id] = entry.happening is :crashed }
    if entry.happening is :disconnected | :reconnected {
      is_cut_off[id] = entry.happening is :disconnected
    }

    (entry, status)
  })
}

// Returns when the device sent, received or missed a message.
fn Run.traffic_of(self, id: NodeId) -> List<(Duration, Text)> {
  @entries.filter(entry => entry.device == id).filter_map(entry => match entry.happening {
    :sent(_, copies) => some((entry.at, "sent {copies}"))
    :received(_) => some((entry.at, copy "received"))
    :missed(_) => some((entry.at, copy "missed"))
    else => none
  })
}

// Returns true if the content corrects one of these reports, or isn't a correction.
fn has_original(reports: [Report], content: Content) -> Bool {
  (:amendment(_, target, _) | :withdrawal(target)) = content else return true
  reports.any(report => {
    report.author == target.author and report.content is :original(at, _) and at == target.made_at
  })
}

// Goes through a script's words as a person would. Returns the timeline's entries for its double
// taps, and the script without them. A line is [time, official, verb, ..], and times sort as text.
fn strike_out_double_taps(text: Str, window: Duration) -> (List<Entry>, Text) {
  lines = text.lines()[1..].map(line => line.words().list()).sorted_by(words => words[0])
  var ignored = List<Entry>(), kept = List<List<Str>>(), first_taps = List<List<Str>>()
  for words in lines {
    at = match_time.parse(words[0]) else panic("a line begins with a time")
    last = first_taps.last_where(other => other[1] == words[1])
    is_corrected = lines.any(other => {
      other[2] is "amend" | "withdraw" and other[3] == words[1] and other[4] == words[0]
    })

    is_double_tap = last is some(first)
      and first[2..] == words[2..]
      and match_time.parse(first[0]) is some(first_at)
      and at <= first_at + window

    if words[2] == "report" and not is_double_tap { first_taps.push(words) }
    if is_double_tap and not is_corrected {
      official = Official.from_name(words[1]) else panic("a line names an official")
      ignored.push(Entry { at, device: Int(official), happening: :ignored(words[3..].join(" ")) })
    } else {
      kept.push(words)
    }
  }

  (ignored, "{text.lines()[0]}\n{kept.map(words => words.join(" ")).join("\n")}")
}

type TextCount = Int where 1 <= it <= 3

// In a long match, a device that's silent is nearly always behind too, and is blamed for that.
type FewLines = List<Line> where it.size <= 8
type Lag = Int where 0 <= it <= 40

// Releasing

test "reports with equal stamps go by name, and not by who filed first" {
  run = Run("devices zed ann\n0:01 zed report zed's\n0:01 ann report ann's")
  expect run.texts_released_by(each(0, 1)) == ["ann's", "zed's"]
}

test "every log waits for a silent device, and moves when it's back" {
  (leave, come_back) = each(("crash", "restart"), ("disconnect", "reconnect"))
  run = Run("devices ann bob cy\n0:00 cy {leave}\n0:01 ann report foul\n45:00 cy {come_back}")
  times = run.entries.filter(entry => entry.happening is :released(_, _)).map(entry => entry.at)
  expect times.size == 3 and times.all(at => 45m < at < 45m + 1s)
}

test "a device that never comes back stops the log for good" {
  run = Run("devices ann bob\n0:01 ann report foul\n0:05 bob crash\n0:09 ann report goal")
  expect run.texts_released_by(each(0, 1)) == ["foul"] and run.simulation.now == 10m + 9s
}

test "what a device acknowledged before it went silent can still be released" {
  run = Run("""
    devices ann bob cy
    0:00 bob disconnect
    0:01 ann report foul
    0:05 cy  crash
    0:09 bob reconnect
    """)

  // Ann was only waiting for Bob, but Bob never got Cy's acknowledgment.
  expect run.texts_released_by(0) == ["foul"] and run.texts_released_by(1).is_empty()
  expect run.entries.all(entry => entry.at >= 9s or entry.happening is not :released(_, _))
}

test "in any match, each device releases every report once, in the agreed order, and goes quiet" (
  lines: List<Line>,
  seed: u64,
  weather: Weather,
) {
  drawn = mended_match(lines)
  run = Run(drawn.text, weather.conditions, seed)
  filed = run.entries.filter_map(entry => match entry.happening {
    :filed(report) => some(report)
    else => none
  })

  expect filed.size == drawn.made_count
  agreed = filed.sorted_by(report => (report.stamp, Official.all[report.author].name))
  for id in 0..4 { expect run.released_by(id) == agreed }
  expect run.simulation.now < 10m and run.simulation.cluster.in_flight.is_empty()
}

test "in any match, a device acts only while it's on, and its stamps follow Lamport's rules" (
  lines: List<Line>,
  seed: u64,
  weather: Weather,
) {
  run = Run(mended_match(lines).text, weather.conditions, seed)
  expect run.entries.map(entry => entry.at).is_sorted()

  var clocks = [0; 4]
  for (entry, status) in run.entries_with_status() {
    if entry.happening is not (:missed(_) | :disconnected | :reconnected) {
      expect (status == :down) == (entry.happening is :kept(_, :device_is_down) | :restarted)
    }

    edit clock = clocks[entry.device]
    match entry.happening {
      :filed(report) => {
        clock += 1
        expect report.stamp == clock
      }
      :sent(message, _) => {
        clock += 1
        expect message.acknowledgment.stamp == clock
      }
      :received(message) => clock = max(clock, message.acknowledgment.stamp) + 1
      else => {}
    }
  }
}

test "in any match, a release follows an acknowledgment from each peer since the last crash" (
  lines: List<Line>,
  seed: u64,
  weather: Weather,
) {
  var heard = List.filled(4, List<Message>())
  for entry in Run(mended_match(lines).text, weather.conditions, seed).entries {
    id = entry.device
    match entry.happening {
      :received(message) => heard[id].push(message)
      :crashed => heard[id].clear()
      :released(_, report) => {
        acknowledging = heard[id].filter(message => {
          message.acknowledgment.stamp > report.stamp
            and message.acknowledgment.counts[report.author] > report.number
        })

        expect Set.of(acknowledging.map(message => message.from)).size == 3
      }
      else => {}
    }
  }
}

// The network

test "what a disconnected device sends is lost, and it tries again every 500ms" {
  run = Run("devices ann bob\n0:00 ann disconnect\n0:01 ann report foul\n0:02.2 ann reconnect")
  expect run.traffic_of(0)
    == [(1s, "sent 0"), (1.5s, "sent 0"), (2s, "sent 0"), (2.5s, "sent 1"), (2502ms, "received")]

  expect run.traffic_of(1) == [(2501ms, "received"), (2501ms, "sent 1")]
}

test "a silent device misses what arrives, even if it was sent before the silence" {
  (leave, come_back) = each(("crash", "restart"), ("disconnect", "reconnect"))
  run = Run("devices ann bob\n0:00 ann report foul\n0:00 bob {leave}\n0:00.2 bob {come_back}")
  expect run.traffic_of(1) == [(1ms, "missed"), (501ms, "received"), (501ms, "sent 1")]
}

test "a repeated message arrives twice" {
  run = Run("devices ann bob\n0:00 ann report foul", Conditions { ..calm, repeat: 100.0 })
  expect run.traffic_of(0) == [(0s, "sent 2"), (2ms, "received"), (2ms, "received")]
  expect run.traffic_of(1) == [(1ms, "received"), (1ms, "sent 2"), (1ms, "received")]
}

test "each copy of a message takes its own time, so messages overtake each other" {
  echoing = Conditions { ..calm, repeat: 100.0, delay: 400ms }
  run = Run("devices ann bob\n" + "0:00 ann report foul\n".repeat(20), echoing)
  stamps = run.entries
    .filter(entry => entry.device == 1)
    .filter_map(entry => match entry.happening {
      :received(message) => some(message.acknowledgment.stamp)
      else => none
    })

  var distinct = copy stamps
  distinct.dedup()
  expect not stamps.is_sorted() and distinct.size > Set.of(stamps).size
}

test "in any match, each copy of a message arrives once, in time, and nothing else arrives" (
  lines: List<Line>,
  seed: u64,
  weather: Weather,
) {
  conditions = weather.conditions
  var on_the_way = List<(Duration, Message)>()
  for (entry, status) in Run(mended_match(lines).text, conditions, seed).entries_with_status() {
    match entry.happening {
      :sent(message, copies) => {
        expect message.from == entry.device and message.to != entry.device
        expect if status != :running { copies == 0 } else { weather == :stormy or copies == 1 }
        on_the_way.grow_by(copies, (entry.at, message))
      }
      :received(message) | :missed(message) => {
        expect message.to == entry.device
        expect (entry.happening is :received(_)) == (status == :running)
        index =
          on_the_way.find_where(sent => sent.1 == message) else panic("no copy was on its way")
        (sent_at, _) = on_the_way.swap_remove(index)
        expect 1ms <= entry.at - sent_at <= conditions.delay
      }
      else => {}
    }
  }

  expect on_the_way == []
}

// Crashes and restarts

test "a device that restarts has forgotten its acknowledgments, and has to ask for them again" {
  // Ann has Bob's acknowledgment when she restarts. Then he's gone, and Cy's isn't enough.
  run = Run("""
    devices ann bob cy
    0:00 cy  disconnect
    0:01 ann report foul
    0:02 bob crash
    0:03 ann restart
    0:04 cy  reconnect
    1:00 bob restart
    """)

  releases = run.entries.filter(entry => entry.device == 0 and entry.happening is :released(_, _))
  expect releases.size == 1 and releases[0].at > 1m
}

test "restarting a running device crashes it first, and one that's down doesn't crash again" {
  run = Run("devices ann\n0:01 ann restart\n0:02 ann crash\n0:03 ann crash\n0:04 ann restart")
  expect run.entries.map(entry => (entry.at, entry.happening))
    == [(1s, :crashed), (1s, :restarted), (2s, :crashed), (4s, :restarted)]
}

test "a random crash saves the message, loses the answer, and lasts no longer than the downtime" (
  seed: u64,
) {
  fragile = Conditions { ..calm, crash: 100.0, downtime: 100ms }
  run = Run("devices ann bob\n0:00 ann report foul", fragile, seed)
  [arrival, crash, restart, question, ..] = run.entries.filter(entry => entry.device == 1) else {
    panic("Bob comes back")
  }

  expect arrival.happening is :received(_) and crash.happening is :crashed and crash.at == 1ms
  expect restart.happening is :restarted and 1ms <= restart.at - crash.at <= 100ms
  expect question.at == restart.at
    and question.happening is :sent(message, _)
    and message.wants_reply
    and message.acknowledgment.counts == [1, 0]
}

test "a random reboot doesn't bring back a device that the script has since crashed" {
  fragile = Conditions { ..calm, crash: 100.0, downtime: 1m }
  run = Run("devices ann bob\n0:00 ann report foul\n0:00.002 bob crash", fragile)
  expect run.entries.filter(entry => entry.happening is :crashed | :restarted)
    == [Entry { at: 1ms, device: 1, happening: :crashed }]
}

test "a random crash isn't cut short by the reboot that was planned for an earlier one" (
  seed: u64,
) {
  // The script brings Bob back early, and he crashes again at the next message.
  fragile = Conditions { ..calm, crash: 100.0, downtime: 1m }
  text = "devices ann bob\n0:00 ann report foul\n0:00.002 bob restart"
  var power_before = Power.on
  watch(text, fragile, seed, 5m, (simulation, _) => {
    power = simulation.devices[1].power
    if power_before is :rebooting(until) and power == :on and simulation.now > 2ms {
      expect simulation.now == until
    }

    power_before = power
  })
}

// Kept reports and corrections

test "a report made while a device is down is filed when it restarts" {
  run = Run("devices ann bob\n0:00 ann crash\n0:01 ann report foul\n0:09 ann restart")
  expect run.entries.any(entry => entry.at == 9s and entry.happening is :filed(_))
  expect run.texts_released_by(each(0, 1)) == ["foul"]
}

test "reports made while a device is down are filed in the order they were made, and only once" {
  run = Run("""
    devices ann
    0:00 ann crash
    0:01 ann report foul
    0:02 ann report card
    0:03 ann restart
    0:04 ann restart
    """)

  expect run.texts_released_by(0) == ["foul", "card"]
}

test "a kept correction is filed after its device has released and sent what it would anyway" {
  run = Run("devices ann bob\n0:00 ann report foul\n0:00 bob withdraw ann 0:00")
  at_arrival = run.entries.filter(entry => entry.at == 1ms).map(entry => entry.happening)
  expect at_arrival is [:received(_), :released(_, _), :sent(_, _), :filed(_), :sent(_, _)]
}

test "a correction outlasts a crash that strikes as its original arrives" (seed: u64) {
  fragile = Conditions { ..calm, crash: 100.0, downtime: 1m }
  run = Run("devices ann bob\n0:00 ann report foul\n0:00 bob withdraw ann 0:00", fragile, seed)
  bobs = run.entries.filter(entry => entry.device == 1 and entry.happening is not :missed(_))
  expect bobs.map(entry => entry.happening) is [
    :kept(_, :original_is_missing),
    :received(_),
    :crashed,
    :restarted,
    :sent(_, _),
    :filed(_),
    ..,
  ]
}

test "a restart files an official's correction of their own kept report in its turn" {
  run = Run("""
    devices ann bob
    0:00 ann crash
    0:00 bob crash
    0:01 bob report offside
    0:02 ann withdraw bob 0:01
    0:03 ann report foul
    0:04 ann amend ann 0:03 dive
    0:05 ann report card
    0:06 ann restart
    """)

  expect run.simulation.cluster.nodes[0].journal.held[0].map(report => report.content.value) == [
    :original(3s, "foul"),
    :amendment(4s, Reference { author: 0, made_at: 3s }, "dive"),
    :original(5s, "card"),
  ]

  // The withdrawal still waits, and has had its line in the timeline.
  expect run.simulation.devices[0].notebook.in_order_made() is [:withdrawal(_)]
  expect run.entries.all(entry => entry.happening is not :kept(_, :original_is_missing))
}

test "in any match, what's made is filed in order, as soon as its device is on and has the original" (
  lines: List<Line>,
  seed: u64,
  weather: Weather,
) {
  // These go by the timeline alone, and not by any disk or notebook.
  var held = List.filled(4, List<Report>()), kept = List.filled(4, List<Content>())
  ended = watch(mended_match(lines).text, weather.conditions, seed, (simulation, entries) => {
    for entry in entries {
      id = entry.device
      match entry.happening {
        :received(message) => for report in message.reports {
          next_number = held[id].count(other => other.author == report.author)
          if report.number == next_number { held[id].push(report) }
        }
        :kept(content, :device_is_down) => kept[id].push(content)
        :kept(content, :original_is_missing) => {
          expect not has_original(held[id], content) and not kept[id].has(content)
          kept[id].push(content)
        }
        :filed(report) => {
          expect has_original(held[id], report.content)
          if kept[id].find_where(content => has_original(held[id], content)) is some(first) {
            expect kept[id].remove(first) == report.content.value
          }

          held[id].push(report)
        }
        else => {}
      }
    }

    for id, device in simulation.devices {
      expect device.power != :on or not kept[id].any(content => has_original(held[id], content))
    }
  })

  expect kept.all(notes => notes.is_empty())
  log = ended.cluster.nodes[0].journal.log
  for position, report in log { expect has_original(log[..position], report.content) }
}

// Double taps

test "in any match, a double tap leaves only its line in the timeline, and all else is released" (
  lines: List<Line>,
  text_count: TextCount,
  window_tenths: u8,
  seed: u64,
  weather: Weather,
) {
  set_time_limit(120s)
  conditions = weather.conditions
  window = (1 + Int(window_tenths)) * 100ms
  text = mended_match(lines, text_count).text
  (ignored, struck_out) = strike_out_double_taps(text, window)

  run = Run(text, conditions, seed, double_tap_window: window)
  expect run.entries.filter(entry => entry.happening is :ignored(_)) == ignored

  without = Run(struck_out, conditions, seed)
  expect run.entries.filter(entry => entry.happening is not :ignored(_)) == without.entries
  expect run.simulation.now == without.simulation.now

  made_count = text.count(" report ") + text.count(" amend ") + text.count(" withdraw ")
  for id in 0..4 {
    log = run.released_by(id)
    expect log.size == made_count - ignored.size
    for position, report in log { expect has_original(log[..position], report.content) }
  }
}

// The end of a run

test "a run doesn't go on for a reboot that the script has called off" {
  fragile = Conditions { ..calm, crash: 100.0, downtime: 1h }
  run = Run("devices ann bob\n0:00 ann report foul\n0:01 ann crash\n0:01 bob crash", fragile)
  expect run.simulation.now == 1s
}

test "in any match, a run ends within a resend of having nothing left to do" (
  lines: List<Line>,
  seed: u64,
  is_abandoned: Bool,
) {
  var text = mended_match(lines).text
  if is_abandoned {
    for official in Official.all { text.add("0:30 {official.name} crash\n") }
  }

  fragile = Conditions { ..stormy, downtime: 1m }
  Run { simulation, entries } = Run(text, fragile, seed, 1m)
  last_entry_at = entries.last()?.at else 0s

  var is_busy = not simulation.cluster.in_flight.is_empty()
  for id, device in simulation.devices {
    is_waiting = blame.holdup_of(simulation, id) is not none
    if is_waiting or device.power is :rebooting(_) { is_busy = true }
  }

  expect if is_busy { simulation.now == 90s } else { simulation.now - last_entry_at <= 500ms }
}

// This tests blame, but it has to reach inside the simulation to bring devices back.
test "wherever a match is cut off, bringing back just those that hold it up finishes it" (
  lines: FewLines,
  seed: u64,
  weather: Weather,
  tenths_later: Lag,
) {
  set_time_limit(120s)
  for count in 1..=lines.size {
    match_script = script.parse(DrawnMatch(lines[..count], :slow).text)
    cutoff = match_script.cues[match_script.cues.size - 1].at + tenths_later * 100ms
    var run = Simulation(match_script, Faults(weather.conditions, seed), 1m)
    while run.agenda.peek() is some(next) and next.at <= cutoff { _ = run.step() }

    blamed = blame.culprits(run)
    run.faults = Faults(calm, seed)
    for id in 0..4 {
      // A random crash lasts too, so that only a device that's named comes back.
      is_down = run.devices[id].power != :on
      if is_down { run.crash(id, :off) }
      if not blamed.has(id) { continue }
      run.devices[id].is_connected = true
      if is_down { run.restart(id) }
    }

    while run.step() is not none {}
    expect run.is_complete()
  }
}
