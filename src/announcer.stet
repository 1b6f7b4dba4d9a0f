// Decides when the timeline says what one device is waiting for.
import ./blame { Holdup }
import ./report { Report }

// A wait, or a change in its cause, has to last this long to be announced. Most are over sooner.
const resends_before_announcing = 4

pub type Announcer {
  awaited: Report? = none,  // The next in line, at the last resend.
  announced: Holdup? = none,
  unannounced_resends: Int = 0,  // How many in a row, for that report, found some other holdup.
}

pub fn Announcer.new() -> Announcer { Announcer {} }

// Call this at each resend. It returns true once the last announcement has been out of date for
// long enough. It doesn't wait for the holdup to settle, since it may never do so.
pub fn Announcer.should_announce(edit self, current: Holdup) -> Bool {
  earlier_resends = if @awaited == current.report { @unannounced_resends } else { 0 }
  @unannounced_resends = if @announced == current { 0 } else { earlier_resends + 1 }
  @awaited = current.report
  if @unannounced_resends < resends_before_announcing { return false }

  @announced = current
  @unannounced_resends = 0
  true
}
