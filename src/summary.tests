import ./faults { Conditions, Faults }
import ./script

type Official = ann | bob | cy
type Verb = report | crash | restart | disconnect | reconnect

// The cues are a few milliseconds apart, so they catch messages in flight.
data Line { ms: u8, official: Official, verb: Verb }

// Plays the cues on three devices and a perfect network, and names those that are blamed.
fn blamed_after(cues: Str) -> List<Str> {
  calm = Conditions { loss: 0.0, repeat: 0.0, delay: 1ms, crash: 0.0, downtime: 1ms }
  text = "devices ann bob cy\n" + cues.replace("; ", "\n")
  var run = Simulation(script.parse(text), Faults(calm, 1), 30s)
  while run.step() is not none {}

  expect culprits(run).is_empty() == is_complete(run)
  culprits(run).map(id => Official.all[id].name)
}

test "a silent device that holds nothing up isn't blamed" {
  leave = each("crash", "disconnect")
  expect blamed_after("0:01 ann report foul; 0:02 cy {leave}") == []

  // Bob's official has a report that can't be filed, and Cy has nothing to do with that.
  expect blamed_after("0:01 ann report foul; 0:02 cy {leave}; 0:03 bob crash; 0:04 bob report goal")
    == ["bob"]

  // Bob crashes before the acknowledgments reach him, and Cy leaves after releasing the report.
  expect blamed_after("0:01 bob report foul; 0:01.002 bob crash; 0:02 cy {leave}") == ["bob"]
}

test "a silent device with a complete log is blamed once its answer is needed" {
  leave = each("crash", "disconnect")
  expect blamed_after("0:01 cy report foul; 0:01.002 cy crash; 0:02 ann {leave}; 0:03 cy restart")
    == ["ann"]
}

test "every silent device that's behind is blamed, in order of name" {
  expect blamed_after("0:01 cy crash; 0:02 ann disconnect; 0:03 bob report foul") == ["ann", "cy"]
  expect blamed_after("0:01 cy crash; 0:02 ann disconnect; 0:03 ann report foul") == ["ann", "cy"]
}

test "a run that doesn't finish blames someone, and only devices that were left silent" (
  lines: List<Line>,
  seed: u64,
) {
  var text = "devices ann bob cy\n0:00 ann report kick-off\n"
  var is_down = [false; 3], is_cut_off = [false; 3]
  for line in lines.sorted_by(each_line => each_line.ms) {
    text.add("0:00.{line.ms.zero_pad(3)} {line.official.name} {line.verb.name}")
    text.add(if line.verb == :report { " foul\n" } else { "\n" })
    if line.verb is :crash | :restart { is_down[Int(line.official)] = line.verb == :crash }
    if line.verb is :disconnect | :reconnect {
      is_cut_off[Int(line.official)] = line.verb == :disconnect
    }
  }

  conditions = Conditions { loss: 20.0, repeat: 20.0, delay: 50ms, crash: 0.0, downtime: 1ms }
  var run = Simulation(script.parse(text), Faults(conditions, seed), 30s)
  while run.step() is not none {}

  expect culprits(run).is_empty() == is_complete(run)
  expect culprits(run).all(id => is_down[id] or is_cut_off[id])
}
