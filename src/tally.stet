// Counts a run's messages, faults and double taps, so that a reader can see what the rules were up
// against.
import ./simulation { Happening }

pub type Tally {
  sent: Int = 0,
  lost: Int = 0,
  repeated: Int = 0,
  crashes: Int = 0,
  double_taps: Int = 0,
  shows_double_taps: Bool,
}

pub fn Tally.new(shows_double_taps: Bool) -> Tally { Tally { shows_double_taps } }

pub fn Tally.add(edit self, happening: Happening) {
  if happening is :crashed { @crashes += 1 }
  if happening is :ignored(_) { @double_taps += 1 }
  if happening is :sent(_, copies) {
    @sent += 1
    if copies == 0 { @lost += 1 }
    if copies > 1 { @repeated += 1 }
  }
}

pub fn Tally.describe(self) -> Text {
  var text = "Messages: {@sent} sent, {@lost} lost, {@repeated} repeated. Crashes: {@crashes}."
  if @shows_double_taps {
    text.add("\nDouble taps ignored: {@double_taps.with_commas()}.")
  }

  text
}
