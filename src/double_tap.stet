// Finds the reports that come from pressing the button twice. It goes by the script alone, so no
// fault in a run can change the answer.
import ./report { NodeId }
import ./script { Cue }

// Returns the positions of the cues to ignore. The cues are in the order that they play.
pub fn find(cues: [Cue], window: Duration) -> Set<Size> {
  var ignored = Set<Size>(), last_reports = Map<NodeId, Size>()
  for index, cue in cues {
    if cue.action is not :report(_) { continue }
    if last_reports.get(cue.device) is some(last) and is_repeat(cue, cues[last], window) {
      ignored.add(index)
    } else {
      last_reports[cue.device] = index
    }
  }

  ignored
}

fn is_repeat(cue: Cue, earlier: Cue, window: Duration) -> Bool {
  cue.action == earlier.action and cue.at - earlier.at <= window
}
