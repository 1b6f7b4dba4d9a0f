// These tests run the real main on a simulated machine.
import server/scenarios { CommandResult, run_command }

const derby: [u8] = embed "../matches/derby.txt"
const abandoned: [u8] = embed "../matches/abandoned.txt"

// With these options every message arrives once, after 1ms.
const calm = "--loss 0 --repeat 0 --crash 0 --delay 1ms"

fn with_tool(scene: fn()) {
  scenarios.run(main, autostart: false, () => {
    scenarios.write_file("derby", derby)
    scenarios.write_file("abandoned", abandoned)
    scene()
  })
}

fn refusal(message: Str) -> CommandResult {
  CommandResult { exit_code: 2, stderr: "officials: {message}\n" }
}

test "a run shows each filing, wait and release" with scenarios {
  input = """
    devices bob ann
    0:01 bob crash
    0:02 ann report Foul
    0:09 bob restart
    """

  with_tool(() => {
    expect run_command("- {calm}", input: input).stdout.starts_with("""
      00:01.000  bob  crashes
      00:02.000  ann  files 1/ann: Foul
      00:04.000  ann  waits for bob (down): 1/ann isn't acknowledged by bob
      00:09.000  bob  restarts
      00:09.001  bob  releases 1/ann as #1
      00:09.002  ann  releases 1/ann as #1

      """)
  })
}

test "a run can show each message with its stamp" with scenarios {
  with_tool(() => {
    run = run_command("- {calm} --show messages", input: "devices ann bob\n0:00 ann report Foul")
    expect run.stdout.starts_with("""
      00:00.000  ann  files 1/ann: Foul
      00:00.000  ann  -> bob stamp 2, holds [1, 0], report 1/ann
      00:00.001  bob  <- ann stamp 2, holds [1, 0], report 1/ann
      00:00.001  bob  releases 1/ann as #1
      00:00.001  bob  -> ann stamp 4, holds [1, 0]
      00:00.002  ann  <- bob stamp 4, holds [1, 0]
      00:00.002  ann  releases 1/ann as #1

      """)
  })
}

test "the same seed gives the same run, and another seed gives another" with scenarios {
  with_tool(() => {
    first = run_command("derby --seed 7")
    expect first.exit_code == 0 and run_command("derby --seed 7") == first
    expect run_command("derby --seed 8") != first
  })
}

test "a bad script or option is refused" with scenarios {
  with_tool(() => {
    expect run_command("missing") == refusal("\"missing\": no such file or folder")
    expect run_command("-", input: "devices ann\n0:01 bob crash")
      == refusal("line 2: expected the name of one of the devices")

    scenarios.write_file("latin1", [u8(0xE9)])
    expect run_command("latin1") == refusal("the script isn't UTF-8")

    for option in ["--loss 101", "--repeat -1", "--crash nan", "--delay 0s", "--overtime 0s"] {
      run = run_command("derby {option}")
      expect run.exit_code == 2 and run.stdout == "" and run.stderr.contains(option.cut(' ').0)
    }
  })
}

test "a finished match ends with the agreed log" with scenarios {
  input = "devices bob ann\n0:01 bob report Goal\n0:01 ann report Foul"
  with_tool(() => {
    expect run_command("- {calm} --show summary", input: input) == CommandResult {
      stdout: """
        The run ended at 00:01.500.
        Messages: 4 sent, 0 lost, 0 repeated. Crashes: 0.

        #  stamp  author  released by  report
        1      1  ann     2 of 2       Foul
        2      1  bob     2 of 2       Goal

        Every device released the same 2 reports.

        """,
    }
  })
}

test "an unfinished match ends with what's waiting and for whom, and exits with 1" with scenarios {
  // Bob crashes just before Ann's acknowledgment reaches him.
  input = """
    devices ann bob
    0:01     bob report Foul
    0:01.002 bob crash
    0:02     ann report Goal
    0:03     bob report Corner
    """

  with_tool(() => {
    expect run_command("- {calm} --show summary --overtime 1s", input: input) == CommandResult {
      exit_code: 1,
      stdout: """
        The run ended at 00:04.000.
        Messages: 6 sent, 0 lost, 0 repeated. Crashes: 1.

        #  stamp  author  released by  report
        1      1  bob     1 of 2       Foul
        -      5  ann     nobody       Goal
        -      -  bob     not filed    Corner

        ann  released 1  waits for bob (down): 5/ann isn't acknowledged by bob
        bob  released 0  is down

        Held up by bob (down).

        """,
    }
  })
}

test "the sample matches end as the README says" (seed: u8) with scenarios {
  with_tool(() => {
    finished = run_command("derby --seed {seed}")
    expect finished.exit_code == 0 and finished.stdout.ends_with("the same 6 reports.\n")
    stuck = run_command("abandoned --seed {seed} --overtime 1m")
    expect stuck.exit_code == 1 and stuck.stdout.ends_with("Held up by video (down).\n")
  })
}
