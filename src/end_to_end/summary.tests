// How the command sums up a run, finished or not.
import server/scenarios
import ./command { finished, play_calmly, unfinished }

with scenarios

test "a finished match ends with the agreed log" {
  input = "devices bob ann\n0:01 bob report Goal\n0:01 ann report Foul"
  expect play_calmly(input, "--show summary") == finished("""
    The run ended at 00:01.500.
    Messages: 4 sent, 0 lost, 0 repeated. Crashes: 0.

    #  stamp  author  released by  report
    1      1  ann     2 of 2       Foul
    2      1  bob     2 of 2       Goal

    Every device released the same 2 reports.
    """)
}

test "an unfinished match ends with what's waiting and for whom, and exits with 1" {
  // Bob crashes just before Ann's acknowledgment reaches him.
  input = """
    devices ann bob
    0:01     bob report Foul
    0:01.002 bob crash
    0:02     ann report Goal
    0:03     bob report Corner
    """

  expect play_calmly(input, "--show summary --overtime 1s") == unfinished("""
    The run ended at 00:04.000.
    Messages: 6 sent, 0 lost, 0 repeated. Crashes: 1.

    #  stamp  author  released by  report
    1      1  bob     1 of 2       Foul
    -      5  ann     nobody       Goal
    -      -  bob     not filed    Corner

    ann  released 1  waits for bob (down): 5/ann isn't acknowledged by bob
    bob  released 0  is down

    Held up by bob (down).
    """)
}
