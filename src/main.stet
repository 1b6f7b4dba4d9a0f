// officials [OPTIONS] SCRIPT
//
// Plays a match on a simulated cluster of officials' devices, and shows what they release. Exits
// with 0 if every report that wasn't ignored was released everywhere, 1 if any is still waiting,
// 2 for bad input, and 101 if any output was lost.
import cli
import io
import system
import ./faults { Conditions, Faults, Percent, Span }
import ./record { Record }
import ./script { Script }
import ./simulation { Simulation }
import ./summary
import ./tally { Tally }
import ./timeline { Detail }

// Plays a match script on devices that release their reports in one agreed order.
data Options {
  script: cli.FileOrDash,  // the match to play, or - for standard input
  seed: u64 = 1,           // the same seed gives the same run
  loss: Percent = 10.0,    // the chance that a message is lost
  repeat: Percent = 5.0,   // the chance that a message arrives twice
  delay: Span = 200ms,     // the longest that a message takes
  crash: Percent = 1.0,    // the chance that a device crashes as it takes in a message
  downtime: Span = 5s,     // the longest that such a crash lasts
  overtime: Span = 10m,    // how long to keep watching after the script ends
  double_tap: Span?,       // ignore a report that its official repeats within this time
  show: Detail = :events,  // how much to print
  record: Bool,            // print the match record after the summary
}

Options is cli.Cli {
  script as "SCRIPT",
  loss as "--loss PERCENT",
  repeat as "--repeat PERCENT",
  crash as "--crash PERCENT",
  double_tap as "--double-tap TIME",
  show as "--show"
}

fn read_script(file: cli.FileOrDash) -> Script {
  bytes = io.reader_or_stdin(file.path()).read_all()
  script.parse(bytes.utf8() else fail NotUtf8 {})
}

type NotUtf8 {}

fn play(match_script: Script, options: Options) -> u8 {
  Options { loss, repeat, delay, crash, downtime, .. } = options
  conditions = Conditions { loss, repeat, delay, crash, downtime }
  faults = Faults(conditions, options.seed)
  var run = Simulation(match_script, faults, options.overtime, options.double_tap)
  var tally = Tally(shows_double_taps: options.double_tap is not none)
  while run.step() is some(entries) {
    for entry in entries {
      tally.add(entry.happening)
      if timeline.is_shown(entry.happening, options.show) {
        Console.print(timeline.line(entry, match_script.names))
      }
    }
  }

  if options.show != :summary { Console.print("") }
  Console.print(summary.describe(run, tally, match_script.names))
  is_complete = run.is_complete()
  if options.record {
    Console.print("\n{Record(run.cluster).describe(is_complete, match_script.names)}")
  }

  if is_complete { 0 } else { 1 }
}

fn main() -> u8 {
  options = cli.read<Options>("officials") catch e { return cli.report(e) }
  match_script = read_script(options.script) catch e {
    message = match e {
      io.Error(error) => "{error}"
      NotUtf8(_) => "the script isn't UTF-8"
      script.BadLine(bad) => "line {bad.line_number}: {bad.problem.message}"
    }

    return io.report(2, "officials: {system.unquoted_line(message)}")
  }

  exit_code = play(match_script, options)

  // The runtime would report lost output in these words, but only for an exit code of 0.
  if Stdout.flush() is :failed(_) {
    return io.report(101, "The program couldn't write its standard output.")
  }

  exit_code
}
