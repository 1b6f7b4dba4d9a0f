// What --record prints.
import server/scenarios { CommandResult }
import ./command { finished, officials, play_calmly, unfinished }
import ../timeline { Detail }

with scenarios

test "--record adds a blank line and the record, and changes nothing else" {
  (name, title) = each(("derby.txt", "Final record: 6"), ("abandoned.txt", "Provisional record: 1"))
  command = "{name} --overtime 1m --show {each(Detail.all).name}"
  recorded = officials("{command} --record")
  (before, after) = recorded.stdout.cut_text("\n{title} standing, 0 withdrawn.\n")
  expect after is not none and CommandResult { ..recorded, stdout: before } == officials(command)
}

test "the record goes by when a report was made, and not when it was filed" {
  input = """
    devices ann bob
    0:01 bob crash
    0:02 bob report Substitution, United 14 for 4
    0:03 ann report Yellow card, United 14
    0:03.200 bob restart
    """

  expect play_calmly(input, "--show summary --record") == finished("""
    The run ended at 00:03.700.
    Messages: 4 sent, 0 lost, 0 repeated. Crashes: 1.

    #  stamp  author  released by  report
    1      1  ann     2 of 2       Yellow card, United 14
    2      1  bob     2 of 2       Substitution, United 14 for 4

    Every device released the same 2 reports.

    Final record: 2 standing, 0 withdrawn.
    time       author  amended by  report
    00:02.000  bob     -           Substitution, United 14 for 4
    00:03.000  ann     -           Yellow card, United 14
    """)
}

test "the record leaves out a report that only some devices have released" {
  input = """
    devices ann bob
    0:01 ann report Goal
    """

  expect play_calmly(input, "--show summary --overtime 2ms --record") == unfinished("""
    The run ended at 00:01.002.
    Messages: 2 sent, 0 lost, 0 repeated. Crashes: 0.

    #  stamp  author  released by  report
    1      1  ann     1 of 2       Goal

    ann  released 0  waits for bob (messages late or lost): 1/ann isn't acknowledged by bob
    bob  released 1  is running

    Held up by bob (messages late or lost).

    Provisional record: 0 standing, 0 withdrawn.
    """)
}

test "the latest-made amendment stands, a withdrawal is final, and a report corrects nothing" {
  input = """
    devices ann bob cy
    0:09 ann amend bob 00:01.000 Goal, Rovers 11
    0:01 bob report Goal, Rovers 9
    0:02 cy amend bob 0:01 Goal, Rovers 10
    0:03 cy report Red card
    0:04 ann withdraw cy 0:03
    0:05 cy amend cy 0:03 Yellow card
    0:06 bob withdraw cy 0:03.0
    0:07 ann report withdraws bob 00:01.000
    """

  expect play_calmly(input, "--show summary --record") == finished("""
    The run ended at 00:09.501.
    Messages: 48 sent, 0 lost, 0 repeated. Crashes: 0.

    #  stamp  author  released by  report
    1      1  bob     3 of 3       Goal, Rovers 9
    2      8  cy      3 of 3       amends bob 00:01.000: Goal, Rovers 10
    3     15  cy      3 of 3       Red card
    4     21  ann     3 of 3       withdraws cy 00:03.000
    5     28  cy      3 of 3       amends cy 00:03.000: Yellow card
    6     35  bob     3 of 3       withdraws cy 00:03.000
    7     41  ann     3 of 3       withdraws bob 00:01.000
    8     47  ann     3 of 3       amends bob 00:01.000: Goal, Rovers 11

    Every device released the same 8 reports.

    Final record: 2 standing, 1 withdrawn.
    time       author  amended by  report
    00:01.000  bob     ann         Goal, Rovers 11
    00:07.000  ann     -           withdraws bob 00:01.000
    """)
}

test "the amendment that was made last stands, even if it's earlier in the log" {
  input = """
    devices a b
    0:00 a report Goal
    0:30 b crash
    1:00 a amend a 0:00 Goal, Rovers 9
    3:00 b amend a 0:00 Goal, Rovers 10
    4:00 b restart
    """

  expect play_calmly(input, "--show summary --record") == finished("""
    The run ended at 04:00.500.
    Messages: 366 sent, 0 lost, 0 repeated. Crashes: 1.

    #  stamp  author  released by  report
    1      1  a       2 of 2       Goal
    2      5  b       2 of 2       amends a 00:00.000: Goal, Rovers 10
    3      6  a       2 of 2       amends a 00:00.000: Goal, Rovers 9

    Every device released the same 3 reports.

    Final record: 1 standing, 0 withdrawn.
    time       author  amended by  report
    00:00.000  a       b           Goal, Rovers 10
    """)
}

test "of two amendments made at the same time, the last in the log stands" {
  input = """
    devices a b
    0:00 a report Goal
    0:59 b crash
    1:00 a amend a 0:00 Goal, Rovers 9
    1:00 b amend a 0:00 Goal, Rovers 10
    1:01 b restart
    """

  expect play_calmly(input, "--show summary --record") == finished("""
    The run ended at 01:01.500.
    Messages: 8 sent, 0 lost, 0 repeated. Crashes: 1.

    #  stamp  author  released by  report
    1      1  a       2 of 2       Goal
    2      5  b       2 of 2       amends a 00:00.000: Goal, Rovers 10
    3      6  a       2 of 2       amends a 00:00.000: Goal, Rovers 9

    Every device released the same 3 reports.

    Final record: 1 standing, 0 withdrawn.
    time       author  amended by  report
    00:00.000  a       a           Goal, Rovers 9
    """)
}

test "a tie goes by the bytes of the names, in the log and in the record" {
  input = """
    devices ar2 ann ar10 Zoe
    0:01 ar2 report Offside
    0:01 ann report Foul
    0:01 ar10 report Corner
    0:01 Zoe report Handball
    """

  expect play_calmly(input, "--show summary --record") == finished("""
    The run ended at 00:01.500.
    Messages: 48 sent, 0 lost, 0 repeated. Crashes: 0.

    #  stamp  author  released by  report
    1      1  Zoe     4 of 4       Handball
    2      1  ann     4 of 4       Foul
    3      1  ar10    4 of 4       Corner
    4      1  ar2     4 of 4       Offside

    Every device released the same 4 reports.

    Final record: 4 standing, 0 withdrawn.
    time       author  amended by  report
    00:01.000  Zoe     -           Handball
    00:01.000  ann     -           Foul
    00:01.000  ar10    -           Corner
    00:01.000  ar2     -           Offside
    """)
}
