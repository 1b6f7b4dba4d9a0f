// What the command prints as a match goes on, at each level of --show.
import server/scenarios
import ./command { finished, officials, play_calmly, unfinished }

with scenarios

test "a run shows each filing, wait and release" {
  input = """
    devices bob ann
    0:01 bob crash
    0:02 ann report Foul
    0:09 bob restart
    """

  expect play_calmly(input).stdout.starts_with("""
    00:01.000  bob  crashes
    00:02.000  ann  files 1/ann: Foul
    00:04.000  ann  waits for bob (down): 1/ann isn't acknowledged by bob
    00:09.000  bob  restarts
    00:09.001  bob  releases 1/ann as #1
    00:09.002  ann  releases 1/ann as #1

    """)
}

test "a run can show each message with its stamp" {
  run = play_calmly("devices ann bob\n0:00 ann report Foul", "--show messages")
  expect run.stdout.starts_with("""
    00:00.000  ann  files 1/ann: Foul
    00:00.000  ann  -> bob stamp 2, holds [1, 0], report 1/ann
    00:00.001  bob  <- ann stamp 2, holds [1, 0], report 1/ann
    00:00.001  bob  releases 1/ann as #1
    00:00.001  bob  -> ann stamp 4, holds [1, 0]
    00:00.002  ann  <- bob stamp 4, holds [1, 0]
    00:00.002  ann  releases 1/ann as #1

    """)
}

test "a run shows what became of each message, and counts them" {
  input = """
    devices ann bobby
    0:00   ann   crash
    0:01   ann   report Foul
    0:02   ann   disconnect
    0:02   ann   restart
    0:02.1 ann   reconnect
    0:02.1 bobby disconnect
    """

  options = "--loss 0 --repeat 100 --crash 0 --delay 1ms --overtime 600ms --show messages"
  expect officials("- {options}", input) == unfinished("""
    00:00.000  ann    crashes
    00:01.000  ann    is down, so its official will file later: Foul
    00:02.000  ann    is disconnected
    00:02.000  ann    restarts
    00:02.000  ann    files 1/ann: Foul
    00:02.000  ann    -> bobby stamp 2, holds [1, 0], report 1/ann (lost)
    00:02.100  ann    is reconnected
    00:02.100  bobby  is disconnected
    00:02.500  ann    -> bobby stamp 3, holds [1, 0], report 1/ann, please reply (repeated)
    00:02.501  bobby  <- ann stamp 3, holds [1, 0], report 1/ann, please reply (missed)
    00:02.501  bobby  <- ann stamp 3, holds [1, 0], report 1/ann, please reply (missed)

    The run ended at 00:02.700.
    Messages: 2 sent, 1 lost, 1 repeated. Crashes: 1.

    #  stamp  author  released by  report
    -      1  ann     nobody       Foul

    ann    released 0  waits for bobby (disconnected): 1/ann isn't acknowledged by bobby
    bobby  released 0  is disconnected

    Held up by bobby (disconnected).
    """)
}

test "each release is printed with its place in the agreed log" (seed: u8) {
  lines = officials("derby.txt --seed {seed}").stdout.lines()
  var agreed = List<Text>()
  for line in lines {
    if line.words().list() is [place, stamp, author, "4", "of", "4", ..] {
      agreed.push("{stamp}/{author} as #{place}")
    }
  }

  expect agreed.size == 6
  for name in ["assistant1", "assistant2", "fourth", "referee"] {
    own = lines.filter(line => line.words().get(1) == name)
    expect own.filter_map(line => line.cut_text("  releases ").1).map(text => copy text) == agreed
  }
}

test "showing less of a run leaves out lines, and changes nothing else" {
  everything = officials("derby.txt --show messages").stdout
  events =
    everything.lines().filter(line => not line.contains("  -> ") and not line.contains("  <- "))
  expect officials("derby.txt --show events").stdout.lines() == events
  expect officials("derby.txt --show summary").stdout == everything.cut_text("\n\n").1
}

test "a wait for a disconnected device is announced, and ends at the resend after it's back" {
  input = """
    devices referee video
    10:00 video disconnect
    10:01 referee report Goal, Rovers 9
    10:04.200 video reconnect
    """

  expect play_calmly(input) == finished("""
    10:00.000  video    is disconnected
    10:01.000  referee  files 1/referee: Goal, Rovers 9
    10:03.000  referee  waits for video (disconnected): 1/referee isn't acknowledged by video
    10:04.200  video    is reconnected
    10:04.501  video    releases 1/referee as #1
    10:04.502  referee  releases 1/referee as #1

    The run ended at 10:05.000.
    Messages: 9 sent, 0 lost, 0 repeated. Crashes: 0.

    #  stamp  author   released by  report
    1      1  referee  2 of 2       Goal, Rovers 9

    Every device released the same 1 report.
    """)
}

test "a repeated message is shown twice as it arrives, and is answered once" {
  input = "devices ann bob\n0:01 bob report Goal\n"
  options = "--loss 0 --repeat 100 --crash 0 --delay 1ms --show messages"
  expect officials("- {options}", input) == finished("""
    00:01.000  bob  files 1/bob: Goal
    00:01.000  bob  -> ann stamp 2, holds [0, 1], report 1/bob (repeated)
    00:01.001  ann  <- bob stamp 2, holds [0, 1], report 1/bob
    00:01.001  ann  releases 1/bob as #1
    00:01.001  ann  -> bob stamp 4, holds [0, 1] (repeated)
    00:01.001  ann  <- bob stamp 2, holds [0, 1], report 1/bob
    00:01.002  bob  <- ann stamp 4, holds [0, 1]
    00:01.002  bob  releases 1/bob as #1
    00:01.002  bob  <- ann stamp 4, holds [0, 1]

    The run ended at 00:01.500.
    Messages: 2 sent, 0 lost, 2 repeated. Crashes: 0.

    #  stamp  author  released by  report
    1      1  bob     2 of 2       Goal

    Every device released the same 1 report.
    """)
}
