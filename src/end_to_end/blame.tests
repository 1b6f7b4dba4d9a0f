// Who the command says is holding up a log.
import server/scenarios
import ./command { officials, play_calmly, unfinished }

with scenarios

test "a report that isn't filed yet is held up by every silent device" {
  input = """
    devices a b c
    0:00 a crash
    0:00 c crash
    1:00 a report Goal
    """

  expect play_calmly(input, "--record") == unfinished("""
    00:00.000  a  crashes
    00:00.000  c  crashes
    01:00.000  a  is down, so its official will file later: Goal

    The run ended at 01:00.000.
    Messages: 0 sent, 0 lost, 0 repeated. Crashes: 2.

    #  stamp  author  released by  report
    -      -  a       not filed    Goal

    a  released 0  is down
    b  released 0  is running
    c  released 0  is down

    Held up by a (down), c (down).

    Provisional record: 0 standing, 0 withdrawn.
    """)
}

test "a device that's down is held up by one whose acknowledgment it forgot" {
  input = """
    devices a b
    0:01 a report Goal
    0:01.002 a crash
    0:02 b crash
    """

  expect play_calmly(input) == unfinished("""
    00:01.000  a  files 1/a: Goal
    00:01.001  b  releases 1/a as #1
    00:01.002  a  crashes
    00:02.000  b  crashes

    The run ended at 00:02.000.
    Messages: 2 sent, 0 lost, 0 repeated. Crashes: 2.

    #  stamp  author  released by  report
    1      1  a       1 of 2       Goal

    a  released 0  is down
    b  released 1  is down

    Held up by a (down), b (down).
    """)
}

test "a network that loses nothing isn't blamed for devices that keep crashing" {
  options = "--loss 0 --repeat 0 --delay 1ms --crash 100 --downtime 1ms --show summary"
  run = officials("- {options} --overtime 10001ms", "devices ann bob\n0:00 ann report Foul")
  expect run.exit_code == 1 and not run.stdout.contains("messages late or lost")
  expect run.stdout.lines().last()
    == "Held up by ann (recovering from a crash), bob (recovering from a crash)."
}

test "a silent author is blamed for the peer that never got its report" {
  input = """
    devices ann bob cy
    0:00 bob disconnect
    0:01 cy report Foul
    0:01.100 cy crash
    0:01.200 bob reconnect
    """

  expect play_calmly(input, "--overtime 3s") == unfinished("""
    00:00.000  bob  is disconnected
    00:01.000  cy   files 1/cy: Foul
    00:01.100  cy   crashes
    00:01.200  bob  is reconnected
    00:03.001  ann  waits for cy (down): 1/cy isn't acknowledged by bob

    The run ended at 00:04.200.
    Messages: 16 sent, 0 lost, 0 repeated. Crashes: 1.

    #  stamp  author  released by  report
    -      1  cy      nobody       Foul

    ann  released 0  waits for cy (down): 1/cy isn't acknowledged by bob
    bob  released 0  is running
    cy   released 0  is down

    Held up by cy (down).
    """)
}

test "a disconnected device can wait for itself, and one that isn't needed isn't named" {
  input = """
    devices ann bob cy
    0:00 bob disconnect
    0:01 cy report Foul
    0:02 ann disconnect
    0:03 bob reconnect
    0:05 cy crash
    """

  expect play_calmly(input, "--show summary --overtime 1s") == unfinished("""
    The run ended at 00:06.000.
    Messages: 24 sent, 8 lost, 0 repeated. Crashes: 1.

    #  stamp  author  released by  report
    1      1  cy      1 of 3       Foul

    ann  released 0  waits for ann (disconnected): 1/cy isn't acknowledged by bob
    bob  released 0  waits for ann (disconnected): 1/cy isn't acknowledged by ann
    cy   released 1  is down

    Held up by ann (disconnected).
    """)
}

test "a device that has just restarted is blamed as recovering" {
  input = """
    devices ann bob
    0:00 bob crash
    0:01 ann report Foul
    0:01.100 bob crash
    0:01.200 bob restart
    0:01.300 bob restart
    """

  expect play_calmly(input, "--overtime 100ms") == unfinished("""
    00:00.000  bob  crashes
    00:01.000  ann  files 1/ann: Foul
    00:01.200  bob  restarts
    00:01.300  bob  crashes
    00:01.300  bob  restarts

    The run ended at 00:01.400.
    Messages: 1 sent, 0 lost, 0 repeated. Crashes: 2.

    #  stamp  author  released by  report
    -      1  ann     nobody       Foul

    ann  released 0  waits for bob (recovering from a crash): 1/ann isn't acknowledged by bob
    bob  released 0  is recovering from a crash

    Held up by bob (recovering from a crash).
    """)
}
