// Writes the scripts of generated matches. A test draws a list of lines, and chooses their pace.
import ./match_time

pub type Official = ann | bob | cy | di
pub type Verb = report | crash | restart | disconnect | reconnect
pub data Correction { ticks_later: u8, official: Official, withdraws: Bool }
pub type Corrections = List<Correction> where it.size <= 3

pub data Line {
  ticks: u8,
  official: Official,
  verb: Verb,
  reports_too: Bool = false,
  corrections: Corrections = [],
}

// A slow match takes up to 29.5 seconds, so its silences outlast resends, reboots and
// announcements. In a fast one, the cues are a few milliseconds apart, so they catch messages in
// flight.
pub table Pace | tick: Duration | device_count: Int | max_corrections: Int | max_ticks_later: Int {
  slow         | 100ms          | 4                 | 1                    | 40
  fast         | 1ms            | 3                 | 3                    | 255
}

// With three devices, Ann stands in for Di.
pub fn Pace.device_of(self, official: Official) -> Size { Int(official) % @device_count }

fn Pace.name_of(self, official: Official) -> Str { Official.all[@device_of(official)].name }
fn Pace.time_of(self, ticks: Int) -> Text { match_time.format(ticks * @tick) }

pub data DrawnMatch {
  text: Text,
  made_count: Int = 0,                      // How many reports and corrections it has.
  amended_at: Map<Text, Duration> = Map(),  // The time of each amendment, by its text.
}

// The reports all differ, unless there are only a few texts to use.
pub fn DrawnMatch.new(lines: [Line], pace: Pace, text_count: Int? = none) -> DrawnMatch {
  names = Official.all[..pace.device_count].map(official => official.name)
  var drawn = DrawnMatch { text: "devices {names.join(" ")}\n" }
  for index, line in lines {
    name = pace.name_of(line.official)
    time = pace.time_of(line.ticks)
    if line.has_report() {
      drawn.text.add("{time} {name} report incident {index % (text_count else lines.size)}\n")
      drawn.made_count += 1
    }

    if line.verb != :report { drawn.text.add("{time} {name} {line.verb.name}\n") }
    if not line.can_be_corrected(lines, pace) { continue }
    for correction in line.corrections.first_items(pace.max_corrections) {
      drawn.made_count += 1
      ticks = Int(line.ticks) + Int(correction.ticks_later) % (pace.max_ticks_later + 1)
      new_text = "incident {index}, version {drawn.made_count}"
      drawn.text.add("{pace.time_of(ticks)} {pace.name_of(correction.official)} ")
      if correction.withdraws {
        drawn.text.add("withdraw {name} {time}\n")
      } else {
        drawn.text.add("amend {name} {time} {new_text}\n")
        drawn.amended_at[new_text] = ticks * pace.tick
      }
    }
  }

  drawn
}

// A slow match in which every device is back at 00:30.
pub fn mended_match(lines: [Line], text_count: Int? = none) -> DrawnMatch {
  var drawn = DrawnMatch(lines, :slow, text_count)
  for official in Official.all {
    drawn.text.add("00:30.000 {official.name} restart\n00:30.000 {official.name} reconnect\n")
  }

  drawn
}

fn Line.has_report(self) -> Bool { @verb == :report or @reports_too }

// A script can only correct a report that's alone in having its author and time.
fn Line.can_be_corrected(self, lines: [Line], pace: Pace) -> Bool {
  @has_report()
    and 1 == lines.count(other => {
      other.has_report()
        and other.ticks == @ticks
        and pace.device_of(other.official) == pace.device_of(@official)
    })
}
