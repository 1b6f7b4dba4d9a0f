import ./faults { Conditions, Faults }
import ./script

type Official = ann | bob | cy
type Verb = report | crash | restart | disconnect | reconnect

// The cues are a few milliseconds apart, so they catch messages in flight.
data Line { ms: u8, official: Official, verb: Verb }

test "a run that doesn't finish blames someone, and only devices that were left silent" (
  lines: List<Line>,
  seed: u64,
) {
  var text = "devices ann bob cy\n0:00 ann report kick-off\n"
  var is_down = [false; 3], is_cut_off = [false; 3]
  for line in lines.sorted_by(each_line => each_line.ms) {
    text.add("0:00.{line.ms.zero_pad(3)} {line.official.name} {line.verb.name}")
    text.add(if line.verb == :report { " foul\n" } else { "\n" })
    if line.verb is :crash | :restart { is_down[Int(line.official)] = line.verb == :crash }
    if line.verb is :disconnect | :reconnect {
      is_cut_off[Int(line.official)] = line.verb == :disconnect
    }
  }

  conditions = Conditions { loss: 20.0, repeat: 20.0, delay: 50ms, crash: 0.0, downtime: 1ms }
  var run = Simulation(script.parse(text), Faults(conditions, seed), 30s)
  while run.step() is not none {}

  expect culprits(run).is_empty() == is_complete(run)
  expect culprits(run).all(id => is_down[id] or is_cut_off[id])
}
