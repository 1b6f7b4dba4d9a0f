// Finds the reports that come from pressing the button twice. It goes by the script alone, so no
// fault in a run can change the answer.
import ./report { NodeId, Reference }
import ./script { Cue }

// The cue at this position is a report by this official, and isn't ignored.
spec fn is_kept_report(cues: [Cue], ignored: Set<Size>, index: Int, official: NodeId) -> Bool {
  cues[index].device == official and cues[index].action is :report(_) and not ignored.has(index)
}

// The official's last report that wasn't ignored has the same text, and is recent enough.
spec fn is_double_tap(cues: [Cue], ignored: Set<Size>, index: Int, window: Duration) -> Bool {
  cue = cues[index]
  any last in 0..index {
    is_kept_report(cues, ignored, last, cue.device)
      and (every later in last + 1..index { not is_kept_report(cues, ignored, later, cue.device) })
      and cues[last].action == cue.action
      and cue.at - cues[last].at <= window
  }
}

spec fn is_corrected(cues: [Cue], original: Reference) -> Bool {
  any cue in cues {
    cue.action is :amend(target, _) | :withdraw(target) and target == original
  }
}

// Returns the positions of the cues to ignore. The cues are in the order that they play.
pub fn find(cues: [Cue], window: Duration) -> Set<Size> {
  claim every index, cue in cues {
    result.has(index)
      == (is_double_tap(cues, result, index, window)
        and not is_corrected(cues, Reference { author: cue.device, made_at: cue.at }))
  }

  // No incident is lost: only a report is ignored, and its official's same words still stand.
  claim every index in result {
    index < cues.size and cues[index].action is :report(_) and any earlier in 0..index {
      not result.has(earlier)
        and cues[earlier].device == cues[index].device
        and cues[earlier].action == cues[index].action
    }
  }

  // No correction is left waiting for an original that will never be filed.
  claim every cue in cues {
    if cue.action is :amend(target, _) | :withdraw(target) {
      every index in result { not cues[index].is_named_by(target) }
    }
  }

  corrected = correction_targets(cues)
  var ignored = Set<Size>(), last_reports = Map<NodeId, Size>()
  for index, cue in cues {
    invariant every done in ignored { done < index }
    invariant every official, last in last_reports {
      last < index and is_kept_report(cues, ignored, last, official)
    }

    invariant every done in 0..index {
      if is_kept_report(cues, ignored, done, cues[done].device) {
        last_reports.get(cues[done].device) is some(last) and done <= last
      }
    }

    invariant every done in 0..index {
      ignored.has(done)
        == (is_double_tap(cues, ignored, done, window)
          and not corrected.has(Reference { author: cues[done].device, made_at: cues[done].at }))
    }

    if cue.action is not :report(_) { continue }

    // A correction can only be filed after its original, so ignoring that would strand it.
    is_needed = corrected.has(Reference { author: cue.device, made_at: cue.at })
    if not is_needed
        and last_reports.get(cue.device) is some(last)
        and is_repeat(cue, cues[last], window) {
      ignored.add(index)
    } else {
      last_reports[cue.device] = index
    }
  }

  ignored
}

fn is_repeat(cue: Cue, earlier: Cue, window: Duration) -> Bool {
  cue.action == earlier.action and cue.at - earlier.at <= window
}

fn correction_targets(cues: [Cue]) -> Set<Reference> {
  claim every original: Reference { result.has(original) == is_corrected(cues, original) }

  var targets = Set<Reference>()
  for cue in cues {
    if cue.action is :amend(target, _) | :withdraw(target) { targets.add(target) }
  }

  targets
}
