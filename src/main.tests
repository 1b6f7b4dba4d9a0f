// These tests run the real main on a simulated machine.
import server/scenarios { CommandResult }
import ./end_to_end/command { finished, officials, play_calmly, refusal, unfinished }
import ./match_time

with scenarios

test "a run shows each filing, wait and release" {
  input = """
    devices bob ann
    0:01 bob crash
    0:02 ann report Foul
    0:09 bob restart
    """

  expect play_calmly(input).stdout.starts_with("""
    00:01.000  bob  crashes
    00:02.000  ann  files 1/ann: Foul
    00:04.000  ann  waits for bob (down): 1/ann isn't acknowledged by bob
    00:09.000  bob  restarts
    00:09.001  bob  releases 1/ann as #1
    00:09.002  ann  releases 1/ann as #1

    """)
}

test "a run can show each message with its stamp" {
  run = play_calmly("devices ann bob\n0:00 ann report Foul", "--show messages")
  expect run.stdout.starts_with("""
    00:00.000  ann  files 1/ann: Foul
    00:00.000  ann  -> bob stamp 2, holds [1, 0], report 1/ann
    00:00.001  bob  <- ann stamp 2, holds [1, 0], report 1/ann
    00:00.001  bob  releases 1/ann as #1
    00:00.001  bob  -> ann stamp 4, holds [1, 0]
    00:00.002  ann  <- bob stamp 4, holds [1, 0]
    00:00.002  ann  releases 1/ann as #1

    """)
}

test "the same seed gives the same run, and another seed gives another" {
  first = officials("derby.txt --seed 7")
  expect first.exit_code == 0 and officials("derby.txt --seed 7") == first
  expect officials("derby.txt --seed 8") != first
}

test "a bad script or option is refused" {
  expect officials("missing") == refusal("\"missing\": no such file or folder")
  expect officials("-", "devices ann\n0:01 bob crash")
    == refusal("line 2: expected the name of one of the devices")

  expect officials("latin1", files: [("latin1", [u8(0xE9)])]) == refusal("the script isn't UTF-8")

  for option in ["--loss 101", "--repeat -1", "--crash nan", "--delay 0s", "--overtime 0s"] {
    run = officials("derby.txt {option}")
    expect run.exit_code == 2 and run.stdout == "" and run.stderr.contains(option.cut(' ').0)
  }
}

test "each mistake in a script is explained" {
  (input, message) = each(
    ("devices", "line 1: expected `devices` and at least one name"),
    ("devices ann ann", "line 1: two devices have the same name"),
    ("devices ann\u{7}", "line 1: the line has a control character"),
    ("devices ann\n1 ann crash", "line 2: expected a time such as 12:05 or 12:05.250"),
    (
      "devices ann\n0:01 ann",
      "line 2: expected report, amend, withdraw, crash, restart, disconnect or reconnect",
    ),
    ("devices ann\n0:01 ann report", "line 2: the report has no text"),
    ("devices ann\n0:01 ann crash now", "line 2: only a report takes text"),
  )

  expect officials("-", input) == refusal(message)
}

const misplaced_comment = "a name can't begin with `#`, and a comment needs a line of its own"

test "a remark among the devices is refused" {
  (input, line_number) = each(
    ("devices ann bob # both on\n0:01 ann report Foul\n", 1),
    ("# Cup tie\n\ndevices ann bob # ann is referee\n", 3),
    ("devices\t#1 ann\n0:01 ann report Foul\n", 1),
  )

  expect officials("-", input) == refusal("line {line_number}: {misplaced_comment}")
}

test "a # may begin a line, come later in a name, or be anywhere in a report" {
  input = "  # A comment of its own\ndevices bob ar#2\n0:01 ar#2 report # 7 fouls #9\n"
  expect play_calmly(input) == finished("""
    00:01.000  ar#2  files 1/ar#2: # 7 fouls #9
    00:01.001  bob   releases 1/ar#2 as #1
    00:01.002  ar#2  releases 1/ar#2 as #1

    The run ended at 00:01.500.
    Messages: 2 sent, 0 lost, 0 repeated. Crashes: 0.

    #  stamp  author  released by  report
    1      1  ar#2    2 of 2       # 7 fouls #9

    Every device released the same 1 report.
    """)
}

test "a match can have 100 devices, and no more" {
  hundred = "devices" + List.filled_by(100, id => " d{id}").join("")
  too_many = refusal("line 1: a match can have at most 100 devices")
  expect officials("- --show summary", "{hundred}\n") == finished("""
    The run ended at 00:00.000.
    Messages: 0 sent, 0 lost, 0 repeated. Crashes: 0.

    Every device released the same 0 reports.
    """)

  expect officials("-", "{hundred} d100\n") == too_many
  expect officials("-", "{hundred} d0\n") == too_many
  expect officials("-", "{hundred} # everyone\n") == refusal("line 1: {misplaced_comment}")
}

test "a finished match ends with the agreed log" {
  input = "devices bob ann\n0:01 bob report Goal\n0:01 ann report Foul"
  expect play_calmly(input, "--show summary") == finished("""
    The run ended at 00:01.500.
    Messages: 4 sent, 0 lost, 0 repeated. Crashes: 0.

    #  stamp  author  released by  report
    1      1  ann     2 of 2       Foul
    2      1  bob     2 of 2       Goal

    Every device released the same 2 reports.
    """)
}

test "an unfinished match ends with what's waiting and for whom, and exits with 1" {
  // Bob crashes just before Ann's acknowledgment reaches him.
  input = """
    devices ann bob
    0:01     bob report Foul
    0:01.002 bob crash
    0:02     ann report Goal
    0:03     bob report Corner
    """

  expect play_calmly(input, "--show summary --overtime 1s") == unfinished("""
    The run ended at 00:04.000.
    Messages: 6 sent, 0 lost, 0 repeated. Crashes: 1.

    #  stamp  author  released by  report
    1      1  bob     1 of 2       Foul
    -      5  ann     nobody       Goal
    -      -  bob     not filed    Corner

    ann  released 1  waits for bob (down): 5/ann isn't acknowledged by bob
    bob  released 0  is down

    Held up by bob (down).
    """)
}

test "the sample matches end as the README says" (seed: u8) {
  derby = officials("derby.txt --seed {seed}")
  expect derby.exit_code == 0 and derby.stdout.ends_with("the same 6 reports.\n")
  stuck = officials("abandoned.txt --seed {seed} --overtime 1m")
  expect stuck.exit_code == 1 and stuck.stdout.ends_with("Held up by video (down).\n")
  reviewed = officials("review.txt --seed {seed} --record")
  expect reviewed.exit_code == 0 and reviewed.stdout.ends_with("""
    Final record: 3 standing, 1 withdrawn.
    time       author   amended by  report
    12:00.000  referee  video       Goal, Rovers 10
    70:00.000  fourth   -           Substitution, United 14 for 4
    72:00.000  referee  -           Yellow card, United 14

    """)
}

test "a run shows what became of each message, and counts them" {
  input = """
    devices ann bobby
    0:00   ann   crash
    0:01   ann   report Foul
    0:02   ann   disconnect
    0:02   ann   restart
    0:02.1 ann   reconnect
    0:02.1 bobby disconnect
    """

  options = "--loss 0 --repeat 100 --crash 0 --delay 1ms --overtime 600ms --show messages"
  expect officials("- {options}", input) == unfinished("""
    00:00.000  ann    crashes
    00:01.000  ann    is down, so its official will file later: Foul
    00:02.000  ann    is disconnected
    00:02.000  ann    restarts
    00:02.000  ann    files 1/ann: Foul
    00:02.000  ann    -> bobby stamp 2, holds [1, 0], report 1/ann (lost)
    00:02.100  ann    is reconnected
    00:02.100  bobby  is disconnected
    00:02.500  ann    -> bobby stamp 3, holds [1, 0], report 1/ann, please reply (repeated)
    00:02.501  bobby  <- ann stamp 3, holds [1, 0], report 1/ann, please reply (missed)
    00:02.501  bobby  <- ann stamp 3, holds [1, 0], report 1/ann, please reply (missed)

    The run ended at 00:02.700.
    Messages: 2 sent, 1 lost, 1 repeated. Crashes: 1.

    #  stamp  author  released by  report
    -      1  ann     nobody       Foul

    ann    released 0  waits for bobby (disconnected): 1/ann isn't acknowledged by bobby
    bobby  released 0  is disconnected

    Held up by bobby (disconnected).
    """)
}

test "each release is printed with its place in the agreed log" (seed: u8) {
  lines = officials("derby.txt --seed {seed}").stdout.lines()
  var agreed = List<Text>()
  for line in lines {
    if line.words().list() is [place, stamp, author, "4", "of", "4", ..] {
      agreed.push("{stamp}/{author} as #{place}")
    }
  }

  expect agreed.size == 6
  for name in ["assistant1", "assistant2", "fourth", "referee"] {
    own = lines.filter(line => line.words().get(1) == name)
    expect own.filter_map(line => line.cut_text("  releases ").1).map(text => copy text) == agreed
  }
}

test "showing less of a run leaves out lines, and changes nothing else" {
  everything = officials("derby.txt --show messages").stdout
  events =
    everything.lines().filter(line => not line.contains("  -> ") and not line.contains("  <- "))
  expect officials("derby.txt --show events").stdout.lines() == events
  expect officials("derby.txt --show summary").stdout == everything.cut_text("\n\n").1
}

// Returns all that's printed for 600 reports, a second apart, on two devices.
fn busy_match(options: Str) -> Text {
  cues = List.filled_by(600, second => "{match_time.format(second * 1s)} ann report Foul\n")
  officials("- --show messages {options}", "devices ann bob\n{cues.join("")}").stdout
}

fn is_near_percent(part: Int, whole: Int, percent: Int) -> Bool {
  (100 * part - percent * whole).abs() < 4 * whole
}

test "each fault happens at the rate of its own option, and the summary counts it" {
  output = busy_match("--loss 40 --repeat 25 --crash 10 --downtime 100ms")
  sent = output.count("  -> ")
  lost = output.count(" (lost)\n")
  repeated = output.count(" (repeated)\n")
  taken_in = output.count("  <- ") - output.count(" (missed)\n")
  crashes = output.count("  crashes\n")

  expect is_near_percent(lost, sent, 40)
  expect is_near_percent(repeated, sent - lost, 25)
  expect is_near_percent(crashes, taken_in, 10)
  expect output.lines()
    .has("Messages: {sent} sent, {lost} lost, {repeated} repeated. Crashes: {crashes}.")
}

// Returns each length of time, in ms, from a line that has `start` to the next that has `end`.
fn gaps_between(output: Str, start: Str, end: Str) -> List<Int> {
  var gaps = Set<Int>(), started: Duration? = none
  for line in output.lines() {
    time = match_time.parse(line.cut(' ').0) else continue
    if line.contains(start) { started = time }
    if line.contains(end) and started.take() is some(since) { gaps.add((time - since).ms()) }
  }

  gaps.keys().sorted()
}

test "a message takes up to --delay, and a random crash lasts up to --downtime" {
  output = busy_match("--loss 0 --repeat 0 --crash 20 --delay 3ms --downtime 5ms")
  expect gaps_between(output, "ann  -> bob", "bob  <- ann") == [1, 2, 3]
  expect gaps_between(output, "bob  crashes", "bob  restarts") == [1, 2, 3, 4, 5]
}

test "options that are left out have their usual values" {
  usual = "--seed 1 --loss 10 --repeat 5 --delay 200ms --crash 1 --downtime 5s"
  expect busy_match("") == busy_match(usual)
  expect officials("abandoned.txt") == officials("abandoned.txt --overtime 10m --show events")
}

test "a network that loses nothing isn't blamed for devices that keep crashing" {
  options = "--loss 0 --repeat 0 --delay 1ms --crash 100 --downtime 1ms --show summary"
  run = officials("- {options} --overtime 10001ms", "devices ann bob\n0:00 ann report Foul")
  expect run.exit_code == 1 and not run.stdout.contains("messages late or lost")
  expect run.stdout.lines().last()
    == "Held up by ann (recovering from a crash), bob (recovering from a crash)."
}

test "the record goes by when a report was made, and not when it was filed" {
  input = """
    devices ann bob
    0:01 bob crash
    0:02 bob report Substitution, United 14 for 4
    0:03 ann report Yellow card, United 14
    0:03.200 bob restart
    """

  expect play_calmly(input, "--show summary --record") == finished("""
    The run ended at 00:03.700.
    Messages: 4 sent, 0 lost, 0 repeated. Crashes: 1.

    #  stamp  author  released by  report
    1      1  ann     2 of 2       Yellow card, United 14
    2      1  bob     2 of 2       Substitution, United 14 for 4

    Every device released the same 2 reports.

    Final record: 2 standing, 0 withdrawn.
    time       author  amended by  report
    00:02.000  bob     -           Substitution, United 14 for 4
    00:03.000  ann     -           Yellow card, United 14
    """)
}

test "the record leaves out a report that only some devices have released" {
  input = """
    devices ann bob
    0:01 ann report Goal
    """

  expect play_calmly(input, "--show summary --overtime 2ms --record") == unfinished("""
    The run ended at 00:01.002.
    Messages: 2 sent, 0 lost, 0 repeated. Crashes: 0.

    #  stamp  author  released by  report
    1      1  ann     1 of 2       Goal

    ann  released 0  waits for bob (messages late or lost): 1/ann isn't acknowledged by bob
    bob  released 1  is running

    Held up by bob (messages late or lost).

    Provisional record: 0 standing, 0 withdrawn.
    """)
}

test "--record adds a blank line and the record, and changes nothing else" {
  (name, title) = each(("derby.txt", "Final record: 6"), ("abandoned.txt", "Provisional record: 1"))
  command = "{name} --overtime 1m --show {each(Detail.all).name}"
  recorded = officials("{command} --record")
  (before, after) = recorded.stdout.cut_text("\n{title} standing, 0 withdrawn.\n")
  expect after is not none and CommandResult { ..recorded, stdout: before } == officials(command)
}

test "a correction is filed, released and listed like any report, and changes the record" {
  input = """
    devices referee video
    12:00 referee report Goal, Rovers 9
    13:10 video amend referee 12:00 Goal, Rovers 10
    55:00 referee report Penalty to United
    56:30 referee withdraw referee 55:00
    """

  expect play_calmly(input, "--record") == finished("""
    12:00.000  referee  files 1/referee: Goal, Rovers 9
    12:00.001  video    releases 1/referee as #1
    12:00.002  referee  releases 1/referee as #1
    13:10.000  video    files 5/video: amends referee 12:00.000: Goal, Rovers 10
    13:10.001  referee  releases 5/video as #2
    13:10.002  video    releases 5/video as #2
    55:00.000  referee  files 9/referee: Penalty to United
    55:00.001  video    releases 9/referee as #3
    55:00.002  referee  releases 9/referee as #3
    56:30.000  referee  files 14/referee: withdraws referee 55:00.000
    56:30.001  video    releases 14/referee as #4
    56:30.002  referee  releases 14/referee as #4

    The run ended at 56:30.500.
    Messages: 8 sent, 0 lost, 0 repeated. Crashes: 0.

    #  stamp  author   released by  report
    1      1  referee  2 of 2       Goal, Rovers 9
    2      5  video    2 of 2       amends referee 12:00.000: Goal, Rovers 10
    3      9  referee  2 of 2       Penalty to United
    4     14  referee  2 of 2       withdraws referee 55:00.000

    Every device released the same 4 reports.

    Final record: 1 standing, 1 withdrawn.
    time       author   amended by  report
    12:00.000  referee  video       Goal, Rovers 10
    """)
}

test "a correction is kept until its device holds the original, and delays nothing else" {
  input = """
    devices ann bob
    0:01 ann crash
    0:02 ann report Substitution, United 14 for 4
    0:03 bob amend ann 0:02 Substitution, United 14 for 5
    0:04 bob report Yellow card, United 14
    0:04.200 ann restart
    """

  expect play_calmly(input, "--record") == finished("""
    00:01.000  ann  crashes
    00:02.000  ann  is down, so its official will file later: Substitution, United 14 for 4
    00:03.000  bob  doesn't hold that report yet, so its official will file later: amends ann 00:02.000: Substitution, United 14 for 5
    00:04.000  bob  files 1/bob: Yellow card, United 14
    00:04.200  ann  restarts
    00:04.200  ann  files 1/ann: Substitution, United 14 for 4
    00:04.201  bob  releases 1/ann as #1
    00:04.201  bob  files 5/bob: amends ann 00:02.000: Substitution, United 14 for 5
    00:04.202  ann  releases 1/ann as #1
    00:04.202  ann  releases 1/bob as #2
    00:04.202  ann  releases 5/bob as #3
    00:04.203  bob  releases 1/bob as #2
    00:04.203  bob  releases 5/bob as #3

    The run ended at 00:04.700.
    Messages: 6 sent, 0 lost, 0 repeated. Crashes: 1.

    #  stamp  author  released by  report
    1      1  ann     2 of 2       Substitution, United 14 for 4
    2      1  bob     2 of 2       Yellow card, United 14
    3      5  bob     2 of 2       amends ann 00:02.000: Substitution, United 14 for 5

    Every device released the same 3 reports.

    Final record: 2 standing, 0 withdrawn.
    time       author  amended by  report
    00:02.000  ann     bob         Substitution, United 14 for 5
    00:04.000  bob     -           Yellow card, United 14
    """)
}

test "the last amendment stands, a withdrawal is final, and a report's words correct nothing" {
  input = """
    devices ann bob cy
    0:09 ann amend bob 00:01.000 Goal, Rovers 11
    0:01 bob report Goal, Rovers 9
    0:02 cy amend bob 0:01 Goal, Rovers 10
    0:03 cy report Red card
    0:04 ann withdraw cy 0:03
    0:05 cy amend cy 0:03 Yellow card
    0:06 bob withdraw cy 0:03.0
    0:07 ann report withdraws bob 00:01.000
    """

  expect play_calmly(input, "--show summary --record") == finished("""
    The run ended at 00:09.501.
    Messages: 48 sent, 0 lost, 0 repeated. Crashes: 0.

    #  stamp  author  released by  report
    1      1  bob     3 of 3       Goal, Rovers 9
    2      8  cy      3 of 3       amends bob 00:01.000: Goal, Rovers 10
    3     15  cy      3 of 3       Red card
    4     21  ann     3 of 3       withdraws cy 00:03.000
    5     28  cy      3 of 3       amends cy 00:03.000: Yellow card
    6     35  bob     3 of 3       withdraws cy 00:03.000
    7     41  ann     3 of 3       withdraws bob 00:01.000
    8     47  ann     3 of 3       amends bob 00:01.000: Goal, Rovers 11

    Every device released the same 8 reports.

    Final record: 2 standing, 1 withdrawn.
    time       author  amended by  report
    00:01.000  bob     ann         Goal, Rovers 11
    00:07.000  ann     -           withdraws bob 00:01.000
    """)
}

test "a correction that's never filed is listed, and leaves the record provisional" {
  input = """
    devices ann bob
    0:01 ann report Goal
    0:02 bob crash
    0:03 bob report Offside
    0:04 ann amend bob 0:03 Handball
    0:04 ann withdraw ann 0:01
    0:04 bob amend ann 0:01 Own goal
    """

  expect play_calmly(input, "--overtime 1000ms --record") == unfinished("""
    00:01.000  ann  files 1/ann: Goal
    00:01.001  bob  releases 1/ann as #1
    00:01.002  ann  releases 1/ann as #1
    00:02.000  bob  crashes
    00:03.000  bob  is down, so its official will file later: Offside
    00:04.000  ann  doesn't hold that report yet, so its official will file later: amends bob 00:03.000: Handball
    00:04.000  ann  files 6/ann: withdraws ann 00:01.000
    00:04.000  bob  is down, so its official will file later: amends ann 00:01.000: Own goal

    The run ended at 00:05.000.
    Messages: 4 sent, 0 lost, 0 repeated. Crashes: 1.

    #  stamp  author  released by  report
    1      1  ann     2 of 2       Goal
    -      6  ann     nobody       withdraws ann 00:01.000
    -      -  ann     not filed    amends bob 00:03.000: Handball
    -      -  bob     not filed    Offside
    -      -  bob     not filed    amends ann 00:01.000: Own goal

    ann  released 1  waits for bob (down): 6/ann isn't acknowledged by bob
    bob  released 1  is down

    Held up by bob (down).

    Provisional record: 1 standing, 0 withdrawn.
    time       author  amended by  report
    00:01.000  ann     -           Goal
    """)
}

test "a correction that doesn't name exactly one earlier report is refused" {
  (cues, line_number) = each(
    ("0:01 bob withdraw ann 0:01\n0:01 ann report Goal\n", 2),
    ("0:01 ann report Foul\n0:01 ann report Yellow card\n0:02 bob amend ann 0:01 Red card\n", 4),
  )

  expect officials("-", "devices ann bob\n{cues}")
    == refusal("line {line_number}: expected the author and time of exactly one earlier report")
}

test "a match without corrections runs just as it did before there were any" {
  expect officials("derby.txt --seed 7 --loss 60 --crash 10 --show summary") == finished("""
    The run ended at 68:15.291.
    Messages: 2960 sent, 1882 lost, 52 repeated. Crashes: 13.

    #  stamp  author      released by  report
    1      1  assistant1  4 of 4       Offside, United 9
    2      1  referee     4 of 4       Foul by Rovers 5
    3     58  fourth      4 of 4       Substitution, Rovers 14 for 7
    4     81  referee     4 of 4       Yellow card, United 4
    5    882  assistant2  4 of 4       Handball, Rovers 3
    6    883  referee     4 of 4       Penalty to United

    Every device released the same 6 reports.
    """)
}

test "a double tap is ignored, and the record has the report once" {
  input = """
    devices referee video
    12:00 referee report Goal, Rovers 9
    12:00.400 referee report Goal, Rovers 9
    """

  expect play_calmly(input, "--double-tap 2s --record") == finished("""
    12:00.000  referee  files 1/referee: Goal, Rovers 9
    12:00.001  video    releases 1/referee as #1
    12:00.002  referee  releases 1/referee as #1
    12:00.400  referee  ignores a double tap: Goal, Rovers 9

    The run ended at 12:00.500.
    Messages: 2 sent, 0 lost, 0 repeated. Crashes: 0.
    Double taps ignored: 1.

    #  stamp  author   released by  report
    1      1  referee  2 of 2       Goal, Rovers 9

    Every device released the same 1 report.

    Final record: 1 standing, 0 withdrawn.
    time       author   amended by  report
    12:00.000  referee  -           Goal, Rovers 9
    """)
}

test "without --double-tap, both taps are filed" {
  input = """
    devices referee video
    12:00 referee report Goal, Rovers 9
    12:00.400 referee report Goal, Rovers 9
    """

  expect play_calmly(input, "--show summary --record") == finished("""
    The run ended at 12:00.500.
    Messages: 4 sent, 0 lost, 0 repeated. Crashes: 0.

    #  stamp  author   released by  report
    1      1  referee  2 of 2       Goal, Rovers 9
    2      6  referee  2 of 2       Goal, Rovers 9

    Every device released the same 2 reports.

    Final record: 2 standing, 0 withdrawn.
    time       author   amended by  report
    12:00.000  referee  -           Goal, Rovers 9
    12:00.400  referee  -           Goal, Rovers 9
    """)
}

test "double taps go by the script's times, and by the last report that wasn't one" {
  input = """
    devices referee
    5:03 referee report Corner
    5:00 referee report Corner
    5:00 referee report Corner
    5:02 referee report Corner
    5:02.001 referee report Corner
    """

  expect play_calmly(input, "--double-tap 2s") == finished("""
    05:00.000  referee  files 1/referee: Corner
    05:00.000  referee  releases 1/referee as #1
    05:00.000  referee  ignores a double tap: Corner
    05:02.000  referee  ignores a double tap: Corner
    05:02.001  referee  files 2/referee: Corner
    05:02.001  referee  releases 2/referee as #2
    05:03.000  referee  ignores a double tap: Corner

    The run ended at 05:03.000.
    Messages: 0 sent, 0 lost, 0 repeated. Crashes: 0.
    Double taps ignored: 3.

    #  stamp  author   released by  report
    1      1  referee  1 of 1       Corner
    2      2  referee  1 of 1       Corner

    Every device released the same 2 reports.
    """)
}

test "another official's report, or another text, isn't a double tap" {
  input = """
    devices referee video
    30:00 referee report Foul
    30:00.100 video report Foul
    30:00.200 referee report foul
    30:00.300 referee report Foul
    """

  expect play_calmly(input, "--double-tap 2s --show summary") == finished("""
    The run ended at 30:00.600.
    Messages: 8 sent, 0 lost, 0 repeated. Crashes: 0.
    Double taps ignored: 0.

    #  stamp  author   released by  report
    1      1  referee  2 of 2       Foul
    2      5  video    2 of 2       Foul
    3      9  referee  2 of 2       foul
    4     14  referee  2 of 2       Foul

    Every device released the same 4 reports.
    """)
}

test "a double tap is ignored while its device is down, and after it restarts" {
  input = """
    devices fourth referee
    60:00 fourth crash
    61:00 fourth report Substitution
    61:00.300 fourth report Substitution
    61:00.600 fourth restart
    61:00.900 fourth report Substitution
    """

  expect play_calmly(input, "--double-tap 1s --record") == finished("""
    60:00.000  fourth   crashes
    61:00.000  fourth   is down, so its official will file later: Substitution
    61:00.300  fourth   ignores a double tap: Substitution
    61:00.600  fourth   restarts
    61:00.600  fourth   files 1/fourth: Substitution
    61:00.601  referee  releases 1/fourth as #1
    61:00.602  fourth   releases 1/fourth as #1
    61:00.900  fourth   ignores a double tap: Substitution

    The run ended at 61:01.100.
    Messages: 2 sent, 0 lost, 0 repeated. Crashes: 1.
    Double taps ignored: 2.

    #  stamp  author  released by  report
    1      1  fourth  2 of 2       Substitution

    Every device released the same 1 report.

    Final record: 1 standing, 0 withdrawn.
    time       author  amended by  report
    61:00.000  fourth  -           Substitution
    """)
}

test "a repeated correction is filed, and doesn't come between two taps" {
  input = """
    devices referee video
    55:00 referee report Penalty
    55:00.200 video amend referee 55:00 Free kick
    55:00.400 video amend referee 55:00 Free kick
    55:00.500 referee report Penalty
    """

  expect play_calmly(input, "--double-tap 500ms --show summary --record") == finished("""
    The run ended at 55:00.700.
    Messages: 6 sent, 0 lost, 0 repeated. Crashes: 0.
    Double taps ignored: 1.

    #  stamp  author   released by  report
    1      1  referee  2 of 2       Penalty
    2      5  video    2 of 2       amends referee 55:00.000: Free kick
    3     10  video    2 of 2       amends referee 55:00.000: Free kick

    Every device released the same 3 reports.

    Final record: 1 standing, 0 withdrawn.
    time       author   amended by  report
    55:00.000  referee  video       Free kick
    """)
}

test "a double tap isn't kept or blamed, but overtime is counted from it" {
  input = """
    devices referee video
    80:00 video crash
    81:00 video report Offside
    81:00.500 referee report Goal
    81:01 video report Offside
    81:01 referee report Goal
    """

  expect play_calmly(input, "--double-tap 2s --show summary --overtime 1200ms") == unfinished("""
    The run ended at 81:02.200.
    Messages: 4 sent, 0 lost, 0 repeated. Crashes: 1.
    Double taps ignored: 2.

    #  stamp  author   released by  report
    -      1  referee  nobody       Goal
    -      -  video    not filed    Offside

    referee  released 0  waits for video (down): 1/referee isn't acknowledged by video
    video    released 0  is down

    Held up by video (down).
    """)
}

test "--double-tap is refused just as --overtime is" {
  expect officials("derby.txt --double-tap 0ms").stderr.contains("at least 1ms")
  for value in ["0ms", "999us", "-1s", "2", "soon", ""] {
    run = officials("derby.txt --double-tap {value}")
    usual = officials("derby.txt --overtime {value}").stderr.replace("--overtime", "--double-tap")
    expect run == CommandResult { exit_code: 2, stderr: usual }
  }
}

test "withdrawing a double tap leaves the first report standing" {
  input = """
    devices referee video
    12:00     referee report Goal
    12:00.400 referee report Goal
    12:00.800 referee report Goal
    13:00     video   withdraw referee 12:00.400
    """

  expect play_calmly(input, "--double-tap 2s --show summary --record") == finished("""
    The run ended at 13:00.500.
    Messages: 6 sent, 0 lost, 0 repeated. Crashes: 0.
    Double taps ignored: 1.

    #  stamp  author   released by  report
    1      1  referee  2 of 2       Goal
    2      6  referee  2 of 2       Goal
    3     10  video    2 of 2       withdraws referee 12:00.400

    Every device released the same 3 reports.

    Final record: 1 standing, 1 withdrawn.
    time       author   amended by  report
    12:00.000  referee  -           Goal
    """)
}

test "a correction can't name two taps at the same time, though one would be ignored" {
  input = "devices ann\n0:01 ann report Goal\n0:01 ann report Goal\n0:02 ann withdraw ann 0:01"
  expect officials("- --double-tap 2s", input)
    == refusal("line 4: expected the author and time of exactly one earlier report")
}

test "the count of double taps has commas" {
  input = "devices ann\n" + "0:01 ann report Goal\n".repeat(1501)
  run = officials("- --double-tap 1ms --show summary", input)
  expect run.stdout.lines().get(2) == "Double taps ignored: 1,500."
}

test "the amendment that was made last stands, even if it's earlier in the log" {
  input = """
    devices a b
    0:00 a report Goal
    0:30 b crash
    1:00 a amend a 0:00 Goal, Rovers 9
    3:00 b amend a 0:00 Goal, Rovers 10
    4:00 b restart
    """

  expect play_calmly(input, "--show summary --record") == finished("""
    The run ended at 04:00.500.
    Messages: 366 sent, 0 lost, 0 repeated. Crashes: 1.

    #  stamp  author  released by  report
    1      1  a       2 of 2       Goal
    2      5  b       2 of 2       amends a 00:00.000: Goal, Rovers 10
    3      6  a       2 of 2       amends a 00:00.000: Goal, Rovers 9

    Every device released the same 3 reports.

    Final record: 1 standing, 0 withdrawn.
    time       author  amended by  report
    00:00.000  a       b           Goal, Rovers 10
    """)
}

test "of two amendments made at the same time, the last in the log stands" {
  input = """
    devices a b
    0:00 a report Goal
    0:59 b crash
    1:00 a amend a 0:00 Goal, Rovers 9
    1:00 b amend a 0:00 Goal, Rovers 10
    1:01 b restart
    """

  expect play_calmly(input, "--show summary --record") == finished("""
    The run ended at 01:01.500.
    Messages: 8 sent, 0 lost, 0 repeated. Crashes: 1.

    #  stamp  author  released by  report
    1      1  a       2 of 2       Goal
    2      5  b       2 of 2       amends a 00:00.000: Goal, Rovers 10
    3      6  a       2 of 2       amends a 00:00.000: Goal, Rovers 9

    Every device released the same 3 reports.

    Final record: 1 standing, 0 withdrawn.
    time       author  amended by  report
    00:00.000  a       a           Goal, Rovers 9
    """)
}

test "withdrawing a double tap doesn't remove the report after it" {
  input = """
    devices a b
    12:00 a report Goal
    12:00.8 a report Goal
    12:01.6 a report Goal
    13:00 b withdraw a 12:00.8
    """

  expect play_calmly(input, "--show summary --record --double-tap 1000ms") == finished("""
    The run ended at 13:00.500.
    Messages: 8 sent, 0 lost, 0 repeated. Crashes: 0.
    Double taps ignored: 0.

    #  stamp  author  released by  report
    1      1  a       2 of 2       Goal
    2      6  a       2 of 2       Goal
    3     11  a       2 of 2       Goal
    4     15  b       2 of 2       withdraws a 12:00.800

    Every device released the same 4 reports.

    Final record: 2 standing, 1 withdrawn.
    time       author  amended by  report
    12:00.000  a       -           Goal
    12:01.600  a       -           Goal
    """)
}

test "a double tap takes its own correction, and withdrawing the first tap brings none back" {
  input = """
    devices a b
    12:00 a report Goal
    12:00.4 a report Goal
    12:00.8 a report Goal
    13:00 b amend a 12:00.4 Yellow card
    14:00 b withdraw a 12:00
    """

  expect play_calmly(input, "--show summary --record --double-tap 1000ms") == finished("""
    The run ended at 14:00.500.
    Messages: 8 sent, 0 lost, 0 repeated. Crashes: 0.
    Double taps ignored: 1.

    #  stamp  author  released by  report
    1      1  a       2 of 2       Goal
    2      6  a       2 of 2       Goal
    3     10  b       2 of 2       amends a 12:00.400: Yellow card
    4     15  b       2 of 2       withdraws a 12:00.000

    Every device released the same 4 reports.

    Final record: 1 standing, 1 withdrawn.
    time       author  amended by  report
    12:00.400  a       b           Yellow card
    """)
}

test "a report that isn't filed yet is held up by every silent device" {
  input = """
    devices a b c
    0:00 a crash
    0:00 c crash
    1:00 a report Goal
    """

  expect play_calmly(input, "--record") == unfinished("""
    00:00.000  a  crashes
    00:00.000  c  crashes
    01:00.000  a  is down, so its official will file later: Goal

    The run ended at 01:00.000.
    Messages: 0 sent, 0 lost, 0 repeated. Crashes: 2.

    #  stamp  author  released by  report
    -      -  a       not filed    Goal

    a  released 0  is down
    b  released 0  is running
    c  released 0  is down

    Held up by a (down), c (down).

    Provisional record: 0 standing, 0 withdrawn.
    """)
}

test "a device that's down is held up by one whose acknowledgment it forgot" {
  input = """
    devices a b
    0:01 a report Goal
    0:01.002 a crash
    0:02 b crash
    """

  expect play_calmly(input) == unfinished("""
    00:01.000  a  files 1/a: Goal
    00:01.001  b  releases 1/a as #1
    00:01.002  a  crashes
    00:02.000  b  crashes

    The run ended at 00:02.000.
    Messages: 2 sent, 0 lost, 0 repeated. Crashes: 2.

    #  stamp  author  released by  report
    1      1  a       1 of 2       Goal

    a  released 0  is down
    b  released 1  is down

    Held up by a (down), b (down).
    """)
}

test "a control character at either end of a line is refused" {
  (input, line_number) = each(
    ("devices a b\n0:01 a report Goal\u{C}\n", 2),
    ("devices a b c\r\n0:01 a report Goal\r\n\r# Half time\r\n", 3),
  )

  expect officials("-", input) == refusal("line {line_number}: the line has a control character")
}
