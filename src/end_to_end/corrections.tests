// How amendments and withdrawals are kept, filed and released.
import server/scenarios
import ./command { finished, play_calmly, unfinished }

with scenarios

test "a correction is filed, released and listed like any report, and changes the record" {
  input = """
    devices referee video
    12:00 referee report Goal, Rovers 9
    13:10 video amend referee 12:00 Goal, Rovers 10
    55:00 referee report Penalty to United
    56:30 referee withdraw referee 55:00
    """

  expect play_calmly(input, "--record") == finished("""
    12:00.000  referee  files 1/referee: Goal, Rovers 9
    12:00.001  video    releases 1/referee as #1
    12:00.002  referee  releases 1/referee as #1
    13:10.000  video    files 5/video: amends referee 12:00.000: Goal, Rovers 10
    13:10.001  referee  releases 5/video as #2
    13:10.002  video    releases 5/video as #2
    55:00.000  referee  files 9/referee: Penalty to United
    55:00.001  video    releases 9/referee as #3
    55:00.002  referee  releases 9/referee as #3
    56:30.000  referee  files 14/referee: withdraws referee 55:00.000
    56:30.001  video    releases 14/referee as #4
    56:30.002  referee  releases 14/referee as #4

    The run ended at 56:30.500.
    Messages: 8 sent, 0 lost, 0 repeated. Crashes: 0.

    #  stamp  author   released by  report
    1      1  referee  2 of 2       Goal, Rovers 9
    2      5  video    2 of 2       amends referee 12:00.000: Goal, Rovers 10
    3      9  referee  2 of 2       Penalty to United
    4     14  referee  2 of 2       withdraws referee 55:00.000

    Every device released the same 4 reports.

    Final record: 1 standing, 1 withdrawn.
    time       author   amended by  report
    12:00.000  referee  video       Goal, Rovers 10
    """)
}

test "a correction is kept until its device holds the original, and delays nothing else" {
  input = """
    devices ann bob
    0:01 ann crash
    0:02 ann report Substitution, United 14 for 4
    0:03 bob amend ann 0:02 Substitution, United 14 for 5
    0:04 bob report Yellow card, United 14
    0:04.200 ann restart
    """

  expect play_calmly(input, "--record") == finished("""
    00:01.000  ann  crashes
    00:02.000  ann  is down, so its official will file later: Substitution, United 14 for 4
    00:03.000  bob  doesn't hold that report yet, so its official will file later: amends ann 00:02.000: Substitution, United 14 for 5
    00:04.000  bob  files 1/bob: Yellow card, United 14
    00:04.200  ann  restarts
    00:04.200  ann  files 1/ann: Substitution, United 14 for 4
    00:04.201  bob  releases 1/ann as #1
    00:04.201  bob  files 5/bob: amends ann 00:02.000: Substitution, United 14 for 5
    00:04.202  ann  releases 1/ann as #1
    00:04.202  ann  releases 1/bob as #2
    00:04.202  ann  releases 5/bob as #3
    00:04.203  bob  releases 1/bob as #2
    00:04.203  bob  releases 5/bob as #3

    The run ended at 00:04.700.
    Messages: 6 sent, 0 lost, 0 repeated. Crashes: 1.

    #  stamp  author  released by  report
    1      1  ann     2 of 2       Substitution, United 14 for 4
    2      1  bob     2 of 2       Yellow card, United 14
    3      5  bob     2 of 2       amends ann 00:02.000: Substitution, United 14 for 5

    Every device released the same 3 reports.

    Final record: 2 standing, 0 withdrawn.
    time       author  amended by  report
    00:02.000  ann     bob         Substitution, United 14 for 5
    00:04.000  bob     -           Yellow card, United 14
    """)
}

test "a correction that's never filed is listed, and leaves the record provisional" {
  input = """
    devices ann bob
    0:01 ann report Goal
    0:02 bob crash
    0:03 bob report Offside
    0:04 ann amend bob 0:03 Handball
    0:04 ann withdraw ann 0:01
    0:04 bob amend ann 0:01 Own goal
    """

  expect play_calmly(input, "--overtime 1000ms --record") == unfinished("""
    00:01.000  ann  files 1/ann: Goal
    00:01.001  bob  releases 1/ann as #1
    00:01.002  ann  releases 1/ann as #1
    00:02.000  bob  crashes
    00:03.000  bob  is down, so its official will file later: Offside
    00:04.000  ann  doesn't hold that report yet, so its official will file later: amends bob 00:03.000: Handball
    00:04.000  ann  files 6/ann: withdraws ann 00:01.000
    00:04.000  bob  is down, so its official will file later: amends ann 00:01.000: Own goal

    The run ended at 00:05.000.
    Messages: 4 sent, 0 lost, 0 repeated. Crashes: 1.

    #  stamp  author  released by  report
    1      1  ann     2 of 2       Goal
    -      6  ann     nobody       withdraws ann 00:01.000
    -      -  ann     not filed    amends bob 00:03.000: Handball
    -      -  bob     not filed    Offside
    -      -  bob     not filed    amends ann 00:01.000: Own goal

    ann  released 1  waits for bob (down): 6/ann isn't acknowledged by bob
    bob  released 1  is down

    Held up by bob (down).

    Provisional record: 1 standing, 0 withdrawn.
    time       author  amended by  report
    00:01.000  ann     -           Goal
    """)
}
