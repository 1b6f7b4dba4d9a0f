// The sample matches, the seed and the options for faults. The command's other tests are in
// end_to_end/, which has a file for each topic.
import server/scenarios
import ./end_to_end/command { finished, officials }
import ./match_time

const readme: Str = embed "../README.md"
const goal: Str = embed "../matches/goal.txt"

with scenarios

// Indents a text as README.md does its samples.
fn as_sample(text: Str) -> Text {
  text.lines().map(line => if line.is_empty() { copy "" } else { "    {line}" }).join("\n")
}

// Returns all that's printed for 600 reports, a second apart, on two devices.
fn busy_match(options: Str) -> Text {
  cues = List.filled_by(600, second => "{match_time.format(second * 1s)} ann report Foul\n")
  officials("- --show messages {options}", "devices ann bob\n{cues.join("")}").stdout
}

fn is_near_percent(part: Int, whole: Int, percent: Int) -> Bool {
  (100 * part - percent * whole).abs() < 4 * whole
}

// Returns each length of time, in ms, from a line that has `start` to the next that has `end`.
fn gaps_between(output: Str, start: Str, end: Str) -> List<Int> {
  var gaps = Set<Int>(), started: Duration? = none
  for line in output.lines() {
    time = match_time.parse(line.cut(' ').0) else continue
    if line.contains(start) { started = time }
    if line.contains(end) and started.take() is some(since) { gaps.add((time - since).ms()) }
  }

  gaps.keys().sorted()
}

test "the README's first run is as shown" {
  arguments = "goal.txt --loss 0 --repeat 0 --crash 0 --delay 1ms"
  run = officials(arguments)
  expect run.exit_code == 0 and run.stdout.ends_with("the same 1 report.\n")
  expect readme.contains(as_sample(goal)) and readme.contains("tmp/main matches/{arguments}\n")
  expect readme.contains(as_sample(run.stdout))
}

test "the sample matches end as the README says" (seed: u8) {
  derby = officials("derby.txt --seed {seed}")
  expect derby.exit_code == 0 and derby.stdout.ends_with("the same 6 reports.\n")
  stuck = officials("abandoned.txt --seed {seed} --overtime 1m")
  expect stuck.exit_code == 1 and stuck.stdout.ends_with("Held up by video (down).\n")
  reviewed = officials("review.txt --seed {seed} --record")
  expect reviewed.exit_code == 0 and reviewed.stdout.ends_with("""
    Final record: 3 standing, 1 withdrawn.
    time       author   amended by  report
    12:00.000  referee  video       Goal, Rovers 10
    70:00.000  fourth   -           Substitution, United 14 for 4
    72:00.000  referee  -           Yellow card, United 14

    """)
}

test "the same seed gives the same run, and another seed gives another" {
  first = officials("derby.txt --seed 7")
  expect first.exit_code == 0 and officials("derby.txt --seed 7") == first
  expect officials("derby.txt --seed 8") != first
}

test "a seed gives one exact run of the derby, even on a bad network" {
  expect officials("derby.txt --seed 7 --loss 60 --crash 10 --show summary") == finished("""
    The run ended at 68:15.291.
    Messages: 2960 sent, 1882 lost, 52 repeated. Crashes: 13.

    #  stamp  author      released by  report
    1      1  assistant1  4 of 4       Offside, United 9
    2      1  referee     4 of 4       Foul by Rovers 5
    3     58  fourth      4 of 4       Substitution, Rovers 14 for 7
    4     81  referee     4 of 4       Yellow card, United 4
    5    882  assistant2  4 of 4       Handball, Rovers 3
    6    883  referee     4 of 4       Penalty to United

    Every device released the same 6 reports.
    """)
}

test "each fault happens at the rate of its own option, and the summary counts it" {
  output = busy_match("--loss 40 --repeat 25 --crash 10 --downtime 100ms")
  sent = output.count("  -> ")
  lost = output.count(" (lost)\n")
  repeated = output.count(" (repeated)\n")
  taken_in = output.count("  <- ") - output.count(" (missed)\n")
  crashes = output.count("  crashes\n")

  expect is_near_percent(lost, sent, 40)
  expect is_near_percent(repeated, sent - lost, 25)
  expect is_near_percent(crashes, taken_in, 10)
  expect output.lines()
    .has("Messages: {sent} sent, {lost} lost, {repeated} repeated. Crashes: {crashes}.")
}

test "a message takes up to --delay, and a random crash lasts up to --downtime" {
  output = busy_match("--loss 0 --repeat 0 --crash 20 --delay 3ms --downtime 5ms")
  expect gaps_between(output, "ann  -> bob", "bob  <- ann") == [1, 2, 3]
  expect gaps_between(output, "bob  crashes", "bob  restarts") == [1, 2, 3, 4, 5]
}

test "options that are left out have their usual values" {
  usual = "--seed 1 --loss 10 --repeat 5 --delay 200ms --crash 1 --downtime 5s"
  expect busy_match("") == busy_match(usual)
  expect officials("abandoned.txt") == officials("abandoned.txt --overtime 10m --show events")
}
