// Which scripts and options the command refuses, and in what words.
import server/scenarios { CommandResult }
import ./command { finished, officials, play_calmly, refusal }

with scenarios

const misplaced_comment = "a name can't begin with `#`, and a comment needs a line of its own"

test "a bad script or option is refused" {
  expect officials("missing") == refusal("\"missing\": no such file or folder")
  expect officials("-", "devices ann\n0:01 bob crash")
    == refusal("line 2: expected the name of one of the devices")

  expect officials("latin1", files: [("latin1", [u8(0xE9)])]) == refusal("the script isn't UTF-8")

  for option in ["--loss 101", "--repeat -1", "--crash nan", "--delay 0s", "--overtime 0s"] {
    run = officials("derby.txt {option}")
    expect run.exit_code == 2 and run.stdout == "" and run.stderr.contains(option.cut(' ').0)
  }
}

test "--double-tap is refused just as --overtime is" {
  expect officials("derby.txt --double-tap 0ms").stderr.contains("at least 1ms")
  for value in ["0ms", "999us", "-1s", "2", "soon", ""] {
    run = officials("derby.txt --double-tap {value}")
    usual = officials("derby.txt --overtime {value}").stderr.replace("--overtime", "--double-tap")
    expect run == CommandResult { exit_code: 2, stderr: usual }
  }
}

test "each mistake in a script is explained" {
  (input, message) = each(
    ("devices", "line 1: expected `devices` and at least one name"),
    ("devices ann ann", "line 1: two devices have the same name"),
    ("devices ann\u{7}", "line 1: the line has a control character"),
    ("devices ann\n1 ann crash", "line 2: expected a time such as 12:05 or 12:05.250"),
    (
      "devices ann\n0:01 ann",
      "line 2: expected report, amend, withdraw, crash, restart, disconnect or reconnect",
    ),
    ("devices ann\n0:01 ann report", "line 2: the report has no text"),
    ("devices ann\n0:01 ann crash now", "line 2: only a report takes text"),
  )

  expect officials("-", input) == refusal(message)
}

test "a control character at either end of a line is refused" {
  (input, line_number) = each(
    ("devices a b\n0:01 a report Goal\u{C}\n", 2),
    ("devices a b c\r\n0:01 a report Goal\r\n\r# Half time\r\n", 3),
  )

  expect officials("-", input) == refusal("line {line_number}: the line has a control character")
}

test "a direction mark is refused as a control character" {
  expect officials("-", "devices a b\n0:01 a report Goal\u{200F} 9\n")
    == refusal("line 2: the line has a control character")
}

test "a remark among the devices is refused" {
  (input, line_number) = each(
    ("devices ann bob # both on\n0:01 ann report Foul\n", 1),
    ("# Cup tie\n\ndevices ann bob # ann is referee\n", 3),
    ("devices\t#1 ann\n0:01 ann report Foul\n", 1),
  )

  expect officials("-", input) == refusal("line {line_number}: {misplaced_comment}")
}

test "a # may begin a line, come later in a name, or be anywhere in a report" {
  input = "  # A comment of its own\ndevices bob ar#2\n0:01 ar#2 report # 7 fouls #9\n"
  expect play_calmly(input) == finished("""
    00:01.000  ar#2  files 1/ar#2: # 7 fouls #9
    00:01.001  bob   releases 1/ar#2 as #1
    00:01.002  ar#2  releases 1/ar#2 as #1

    The run ended at 00:01.500.
    Messages: 2 sent, 0 lost, 0 repeated. Crashes: 0.

    #  stamp  author  released by  report
    1      1  ar#2    2 of 2       # 7 fouls #9

    Every device released the same 1 report.
    """)
}

test "a match can have 100 devices, and no more" {
  hundred = "devices" + List.filled_by(100, id => " d{id}").join("")
  too_many = refusal("line 1: a match can have at most 100 devices")
  expect officials("- --show summary", "{hundred}\n") == finished("""
    The run ended at 00:00.000.
    Messages: 0 sent, 0 lost, 0 repeated. Crashes: 0.

    Every device released the same 0 reports.
    """)

  expect officials("-", "{hundred} d100\n") == too_many
  expect officials("-", "{hundred} d0\n") == too_many
  expect officials("-", "{hundred} # everyone\n") == refusal("line 1: {misplaced_comment}")
}

test "a correction that doesn't name exactly one earlier report is refused" {
  (cues, line_number) = each(
    ("0:01 bob withdraw ann 0:01\n0:01 ann report Goal\n", 2),
    ("0:01 ann report Foul\n0:01 ann report Yellow card\n0:02 bob amend ann 0:01 Red card\n", 4),
  )

  expect officials("-", "devices ann bob\n{cues}")
    == refusal("line {line_number}: expected the author and time of exactly one earlier report")
}

test "a correction can't name two taps at the same time, though one would be ignored" {
  input = "devices ann\n0:01 ann report Goal\n0:01 ann report Goal\n0:02 ann withdraw ann 0:01"
  expect officials("- --double-tap 2s", input)
    == refusal("line 4: expected the author and time of exactly one earlier report")
}
