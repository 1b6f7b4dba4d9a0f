// What goes wrong in a run, and the dice that decide it. The same seed gives the same faults.
import random

pub type Percent = F64 where 0.0 <= it <= 100.0, "must be from 0 to 100"
pub type Span = Duration where it >= 1ms, "must be at least 1ms"

pub data Conditions { loss: Percent, repeat: Percent, delay: Span, crash: Percent, downtime: Span }

pub type Faults { conditions: Conditions, rng: random.Rng }

pub fn Faults.new(conditions: Conditions, seed: u64) -> Faults {
  Faults { conditions, rng: random.new(seed) }
}

// Returns how long each copy of a message takes to arrive. A lost message has no copies.
pub fn Faults.message_delays(edit self) -> List<Duration> {
  if @happens(@conditions.loss) { return [] }
  copies = if @happens(@conditions.repeat) { 2 } else { 1 }
  List.filled_by(copies, _ => @time_up_to(@conditions.delay))
}

// Decides whether a device crashes now, and returns how long it stays down if it does.
pub fn Faults.crash_downtime(edit self) -> Duration? {
  if @happens(@conditions.crash) { @time_up_to(@conditions.downtime) } else { none }
}

fn Faults.happens(edit self, chance: Percent) -> Bool { @rng.chance(chance / 100.0) }

fn Faults.time_up_to(edit self, longest: Span) -> Duration {
  Duration.from_ms(@rng.between(1, longest.ms()))
}

test "faults happen about as often as they're asked to, and within their times" {
  conditions = Conditions { loss: 20.0, repeat: 50.0, delay: 9ms, crash: 10.0, downtime: 3ms }
  var faults = Faults(conditions, 1)
  fates = List.filled_by(10_000, _ => faults.message_delays())
  expect 1800 < fates.count(delays => delays.size == 0) < 2200
  expect 3800 < fates.count(delays => delays.size == 2) < 4200
  expect Set.of(fates.flat_map(delays => delays.map(delay => delay.ms())))
    == Set.of([1, 2, 3, 4, 5, 6, 7, 8, 9])

  downtimes = List.filled_by(10_000, _ => faults.crash_downtime()).filter_map(time => time)
  expect 850 < downtimes.size < 1150 and downtimes.min() == 1ms and downtimes.max() == 3ms
}
