// Plays scripts for the tests that look inside a run.
import ./faults { Conditions, Faults }
import ./script
import ./simulation { Entry, Simulation }

pub const calm = Conditions { loss: 0.0, repeat: 0.0, delay: 1ms, crash: 0.0, downtime: 1ms }
pub const stormy = Conditions { loss: 40.0, repeat: 30.0, delay: 2s, crash: 5.0, downtime: 3s }

pub table Weather | conditions: Conditions {
  calm            | calm
  stormy          | stormy
}

// Plays a script to its end. After each step, `after_step` sees the simulation and what happened.
pub fn watch(
  text: Str,
  conditions: Conditions = calm,
  seed: u64 = 1,
  overtime: Duration = 10m,
  double_tap_window: Duration? = none,
  after_step: fn(Simulation, [Entry]),
) -> ignorable Simulation {
  faults = Faults(conditions, seed)
  var simulation = Simulation(script.parse(text), faults, overtime, double_tap_window)
  while simulation.step() is some(entries) { after_step(simulation, entries) }
  simulation
}

// A run that's over, and its whole timeline.
pub data Run { simulation: Simulation, entries: List<Entry> }

pub fn Run.new(
  text: Str,
  conditions: Conditions = calm,
  seed: u64 = 1,
  overtime: Duration = 10m,
  double_tap_window: Duration? = none,
) -> Run {
  var entries = List<Entry>()
  simulation = watch(text, conditions, seed, overtime, double_tap_window, (_, more) => {
    entries.extend(more)
  })

  Run { simulation, entries }
}
