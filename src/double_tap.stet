// Finds the reports that come from pressing the button twice. It goes by the script alone, so no
// fault in a run can change the answer.
import ./report { NodeId, Reference }
import ./script { Cue }

// Returns the positions of the cues to ignore. The cues are in the order that they play.
pub fn find(cues: [Cue], window: Duration) -> Set<Size> {
  corrected = correction_targets(cues)
  var ignored = Set<Size>(), last_reports = Map<NodeId, Size>()
  for index, cue in cues {
    if cue.action is not :report(_) { continue }

    // A correction can only be filed after its original, so ignoring that would strand it.
    is_needed = corrected.has(Reference { author: cue.device, made_at: cue.at })
    if not is_needed
        and last_reports.get(cue.device) is some(last)
        and is_repeat(cue, cues[last], window) {
      ignored.add(index)
    } else {
      last_reports[cue.device] = index
    }
  }

  ignored
}

fn is_repeat(cue: Cue, earlier: Cue, window: Duration) -> Bool {
  cue.action == earlier.action and cue.at - earlier.at <= window
}

fn correction_targets(cues: [Cue]) -> Set<Reference> {
  var targets = Set<Reference>()
  for cue in cues {
    if cue.action is :amend(target, _) | :withdraw(target) { targets.add(target) }
  }

  targets
}
