// What --double-tap ignores, and how that shows.
import server/scenarios
import ./command { finished, officials, play_calmly, unfinished }

with scenarios

test "a double tap is ignored, and the record has the report once" {
  input = """
    devices referee video
    12:00 referee report Goal, Rovers 9
    12:00.400 referee report Goal, Rovers 9
    """

  expect play_calmly(input, "--double-tap 2s --record") == finished("""
    12:00.000  referee  files 1/referee: Goal, Rovers 9
    12:00.001  video    releases 1/referee as #1
    12:00.002  referee  releases 1/referee as #1
    12:00.400  referee  ignores a double tap: Goal, Rovers 9

    The run ended at 12:00.500.
    Messages: 2 sent, 0 lost, 0 repeated. Crashes: 0.
    Double taps ignored: 1.

    #  stamp  author   released by  report
    1      1  referee  2 of 2       Goal, Rovers 9

    Every device released the same 1 report.

    Final record: 1 standing, 0 withdrawn.
    time       author   amended by  report
    12:00.000  referee  -           Goal, Rovers 9
    """)
}

test "without --double-tap, both taps are filed" {
  input = """
    devices referee video
    12:00 referee report Goal, Rovers 9
    12:00.400 referee report Goal, Rovers 9
    """

  expect play_calmly(input, "--show summary --record") == finished("""
    The run ended at 12:00.500.
    Messages: 4 sent, 0 lost, 0 repeated. Crashes: 0.

    #  stamp  author   released by  report
    1      1  referee  2 of 2       Goal, Rovers 9
    2      6  referee  2 of 2       Goal, Rovers 9

    Every device released the same 2 reports.

    Final record: 2 standing, 0 withdrawn.
    time       author   amended by  report
    12:00.000  referee  -           Goal, Rovers 9
    12:00.400  referee  -           Goal, Rovers 9
    """)
}

test "double taps go by the script's times, and by the last report that wasn't one" {
  input = """
    devices referee
    5:03 referee report Corner
    5:00 referee report Corner
    5:00 referee report Corner
    5:02 referee report Corner
    5:02.001 referee report Corner
    """

  expect play_calmly(input, "--double-tap 2s") == finished("""
    05:00.000  referee  files 1/referee: Corner
    05:00.000  referee  releases 1/referee as #1
    05:00.000  referee  ignores a double tap: Corner
    05:02.000  referee  ignores a double tap: Corner
    05:02.001  referee  files 2/referee: Corner
    05:02.001  referee  releases 2/referee as #2
    05:03.000  referee  ignores a double tap: Corner

    The run ended at 05:03.000.
    Messages: 0 sent, 0 lost, 0 repeated. Crashes: 0.
    Double taps ignored: 3.

    #  stamp  author   released by  report
    1      1  referee  1 of 1       Corner
    2      2  referee  1 of 1       Corner

    Every device released the same 2 reports.
    """)
}

test "another official's report, or another text, isn't a double tap" {
  input = """
    devices referee video
    30:00 referee report Foul
    30:00.100 video report Foul
    30:00.200 referee report foul
    30:00.300 referee report Foul
    """

  expect play_calmly(input, "--double-tap 2s --show summary") == finished("""
    The run ended at 30:00.600.
    Messages: 8 sent, 0 lost, 0 repeated. Crashes: 0.
    Double taps ignored: 0.

    #  stamp  author   released by  report
    1      1  referee  2 of 2       Foul
    2      5  video    2 of 2       Foul
    3      9  referee  2 of 2       foul
    4     14  referee  2 of 2       Foul

    Every device released the same 4 reports.
    """)
}

test "a double tap is ignored while its device is down, and after it restarts" {
  input = """
    devices fourth referee
    60:00 fourth crash
    61:00 fourth report Substitution
    61:00.300 fourth report Substitution
    61:00.600 fourth restart
    61:00.900 fourth report Substitution
    """

  expect play_calmly(input, "--double-tap 1s --record") == finished("""
    60:00.000  fourth   crashes
    61:00.000  fourth   is down, so its official will file later: Substitution
    61:00.300  fourth   ignores a double tap: Substitution
    61:00.600  fourth   restarts
    61:00.600  fourth   files 1/fourth: Substitution
    61:00.601  referee  releases 1/fourth as #1
    61:00.602  fourth   releases 1/fourth as #1
    61:00.900  fourth   ignores a double tap: Substitution

    The run ended at 61:01.100.
    Messages: 2 sent, 0 lost, 0 repeated. Crashes: 1.
    Double taps ignored: 2.

    #  stamp  author  released by  report
    1      1  fourth  2 of 2       Substitution

    Every device released the same 1 report.

    Final record: 1 standing, 0 withdrawn.
    time       author  amended by  report
    61:00.000  fourth  -           Substitution
    """)
}

test "a double tap isn't kept or blamed, but overtime is counted from it" {
  input = """
    devices referee video
    80:00 video crash
    81:00 video report Offside
    81:00.500 referee report Goal
    81:01 video report Offside
    81:01 referee report Goal
    """

  expect play_calmly(input, "--double-tap 2s --show summary --overtime 1200ms") == unfinished("""
    The run ended at 81:02.200.
    Messages: 4 sent, 0 lost, 0 repeated. Crashes: 1.
    Double taps ignored: 2.

    #  stamp  author   released by  report
    -      1  referee  nobody       Goal
    -      -  video    not filed    Offside

    referee  released 0  waits for video (down): 1/referee isn't acknowledged by video
    video    released 0  is down

    Held up by video (down).
    """)
}

test "the count of double taps has commas" {
  input = "devices ann\n" + "0:01 ann report Goal\n".repeat(1501)
  run = officials("- --double-tap 1ms --show summary", input)
  expect run.stdout.lines().get(2) == "Double taps ignored: 1,500."
}

test "tabs, spaces at the end and a Windows editor's marks don't hide a double tap" {
  input = "\u{FEFF}devices a b\r\n12:00\ta\treport\tOwn\tgoal \r\n"
    + "12:00.4 a report Own goal\r\n13:00 b withdraw a 12:00\r\n"

  expect play_calmly(input, "--show summary --record --double-tap 1s") == finished("""
    The run ended at 13:00.500.
    Messages: 4 sent, 0 lost, 0 repeated. Crashes: 0.
    Double taps ignored: 1.

    #  stamp  author  released by  report
    1      1  a       2 of 2       Own goal
    2      5  b       2 of 2       withdraws a 12:00.000

    Every device released the same 2 reports.

    Final record: 0 standing, 1 withdrawn.
    """)
}

// Double taps and corrections

test "a repeated correction is filed, and doesn't come between two taps" {
  input = """
    devices referee video
    55:00 referee report Penalty
    55:00.200 video amend referee 55:00 Free kick
    55:00.400 video amend referee 55:00 Free kick
    55:00.500 referee report Penalty
    """

  expect play_calmly(input, "--double-tap 500ms --show summary --record") == finished("""
    The run ended at 55:00.700.
    Messages: 6 sent, 0 lost, 0 repeated. Crashes: 0.
    Double taps ignored: 1.

    #  stamp  author   released by  report
    1      1  referee  2 of 2       Penalty
    2      5  video    2 of 2       amends referee 55:00.000: Free kick
    3     10  video    2 of 2       amends referee 55:00.000: Free kick

    Every device released the same 3 reports.

    Final record: 1 standing, 0 withdrawn.
    time       author   amended by  report
    55:00.000  referee  video       Free kick
    """)
}

test "withdrawing a double tap leaves the first report standing" {
  input = """
    devices referee video
    12:00     referee report Goal
    12:00.400 referee report Goal
    12:00.800 referee report Goal
    13:00     video   withdraw referee 12:00.400
    """

  expect play_calmly(input, "--double-tap 2s --show summary --record") == finished("""
    The run ended at 13:00.500.
    Messages: 6 sent, 0 lost, 0 repeated. Crashes: 0.
    Double taps ignored: 1.

    #  stamp  author   released by  report
    1      1  referee  2 of 2       Goal
    2      6  referee  2 of 2       Goal
    3     10  video    2 of 2       withdraws referee 12:00.400

    Every device released the same 3 reports.

    Final record: 1 standing, 1 withdrawn.
    time       author   amended by  report
    12:00.000  referee  -           Goal
    """)
}

test "a double tap that's withdrawn starts no new window, so the report after it stands" {
  input = """
    devices a b
    12:00 a report Goal
    12:00.8 a report Goal
    12:01.6 a report Goal
    13:00 b withdraw a 12:00.8
    """

  expect play_calmly(input, "--show summary --record --double-tap 1000ms") == finished("""
    The run ended at 13:00.500.
    Messages: 8 sent, 0 lost, 0 repeated. Crashes: 0.
    Double taps ignored: 0.

    #  stamp  author  released by  report
    1      1  a       2 of 2       Goal
    2      6  a       2 of 2       Goal
    3     11  a       2 of 2       Goal
    4     15  b       2 of 2       withdraws a 12:00.800

    Every device released the same 4 reports.

    Final record: 2 standing, 1 withdrawn.
    time       author  amended by  report
    12:00.000  a       -           Goal
    12:01.600  a       -           Goal
    """)
}

test "a double tap takes its own correction, and withdrawing the first tap brings none back" {
  input = """
    devices a b
    12:00 a report Goal
    12:00.4 a report Goal
    12:00.8 a report Goal
    13:00 b amend a 12:00.4 Yellow card
    14:00 b withdraw a 12:00
    """

  expect play_calmly(input, "--show summary --record --double-tap 1000ms") == finished("""
    The run ended at 14:00.500.
    Messages: 8 sent, 0 lost, 0 repeated. Crashes: 0.
    Double taps ignored: 1.

    #  stamp  author  released by  report
    1      1  a       2 of 2       Goal
    2      6  a       2 of 2       Goal
    3     10  b       2 of 2       amends a 12:00.400: Yellow card
    4     15  b       2 of 2       withdraws a 12:00.000

    Every device released the same 4 reports.

    Final record: 1 standing, 1 withdrawn.
    time       author  amended by  report
    12:00.400  a       b           Yellow card
    """)
}
