// Runs the real main on a simulated machine, and says what a test can expect of it.
import server/scenarios { CommandResult, run_command }
import ../main

const sample_matches = embed "../../matches/"

// The machine has the sample matches, such as derby.txt, unless it's given other files.
pub fn officials(
  arguments: Str,
  input: [u8] = [],
  files: [(Str, [u8])] = sample_matches,
) -> CommandResult {
  var result = CommandResult {}
  scenarios.run(main.main, autostart: false, () => {
    for (name, contents) in files { scenarios.write_file(name, contents) }
    result = run_command(arguments, input)
  })

  result
}

// Plays a script with no random faults, so that every message arrives once, after 1ms.
pub fn play_calmly(input: Str, options: Str = "") -> CommandResult {
  officials("- --loss 0 --repeat 0 --crash 0 --delay 1ms {options}", input)
}

pub fn finished(lines: Str) -> CommandResult { CommandResult { stdout: "{lines}\n" } }

pub fn unfinished(lines: Str) -> CommandResult {
  CommandResult { exit_code: 1, stdout: "{lines}\n" }
}

pub fn refusal(message: Str) -> CommandResult {
  CommandResult { exit_code: 2, stderr: "officials: {message}\n" }
}
