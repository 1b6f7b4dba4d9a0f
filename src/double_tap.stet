// Finds the reports that come from pressing the button twice. It goes by the script alone, so no
// fault in a run can change the answer.
import ./report { NodeId, Reference }
import ./script { Cue }

spec fn repeats(cue: Cue, earlier: Cue?, window: Duration) -> Bool {
  earlier is some(first) and first.action == cue.action and cue.at - first.at <= window
}

// A first tap is a report that isn't a double tap. This is the official's last one before `end`.
spec fn last_first_tap(cues: [Cue], end: Int, official: NodeId, window: Duration) -> Cue? {
  decreases end
  claim if result is some(first) { first.action is :report(_) }

  cue = try cues.get(end - 1)
  earlier = last_first_tap(cues, end - 1, official, window)
  is_own_report = cue.device == official and cue.action is :report(_)
  if is_own_report and not repeats(cue, earlier, window) { cue } else { earlier }
}

spec fn is_double_tap(cues: [Cue], index: Int, window: Duration) -> Bool {
  repeats(cues[index], last_first_tap(cues, index, cues[index].device, window), window)
}

spec fn is_corrected(cues: [Cue], original: Reference) -> Bool {
  any cue in cues {
    cue.action is :amend(target, _) | :withdraw(target) and target == original
  }
}

// Returns the positions of the cues to ignore. The cues are in the order that they play.
pub fn find(cues: [Cue], window: Duration) -> Set<Size> {
  claim every index, cue in cues {
    result.has(index)
      == (is_double_tap(cues, index, window)
        and not is_corrected(cues, Reference { author: cue.device, made_at: cue.at }))
  }

  // No incident is lost: only a report is ignored, and its official's same words still stand.
  claim every index in result {
    index < cues.size and cues[index].action is :report(_) and any earlier in 0..index {
      not result.has(earlier)
        and cues[earlier].device == cues[index].device
        and cues[earlier].action == cues[index].action
    }
  }

  // No correction is left waiting for an original that will never be filed.
  claim every cue in cues {
    if cue.action is :amend(target, _) | :withdraw(target) {
      every index in result { not cues[index].is_named_by(target) }
    }
  }

  corrected = correction_targets(cues)
  var ignored = Set<Size>(), last_first_taps = Map<NodeId, Size>()
  for index, cue in cues {
    invariant every done in ignored { done < index }
    invariant every official, last in last_first_taps {
      last < index
        and cues[last].device == official
        and cues[last].action is :report(_)
        and not ignored.has(last)
    }

    invariant every official: NodeId {
      last_first_taps.get(official).map(last => cues[last])
        == last_first_tap(cues, index, official, window)
    }

    invariant every done in 0..index {
      ignored.has(done)
        == (is_double_tap(cues, done, window)
          and not corrected.has(Reference { author: cues[done].device, made_at: cues[done].at }))
    }

    if cue.action is not :report(_) { continue }
    if last_first_taps.get(cue.device) is some(last) and is_repeat(cue, cues[last], window) {
      // A correction can only be filed after its original, so ignoring that would strand it.
      if not corrected.has(Reference { author: cue.device, made_at: cue.at }) { ignored.add(index) }
    } else {
      last_first_taps[cue.device] = index
    }
  }

  ignored
}

// Adding a correction anywhere in a script, or taking one out, never changes whether a report that
// it doesn't name is ignored.
pub proof fn correction_affects_only_its_original(
  before: [Cue],
  after: [Cue],
  added: Size,
  target: Reference,
  window: Duration,
) {
  require added < after.size, before == after[..added] + after[added + 1..]
  require after[added].action is :amend(named, _) | :withdraw(named) and named == target
  claim every index, cue in before {
    if not cue.is_named_by(target) {
      find(before, window).has(index)
        == find(after, window).has(if index < added { index } else { index + 1 })
    }
  }

  prove every index in 0..before.size {
    is_double_tap(before, index, window)
      == is_double_tap(after, if index < added { index } else { index + 1 }, window)
  } by {
    only_reports_decide_first_taps(before, after, added, index, before[index].device, window)
  }
}

proof fn only_reports_decide_first_taps(
  before: [Cue],
  after: [Cue],
  added: Size,
  end: Int,
  official: NodeId,
  window: Duration,
) {
  require added < after.size, before == after[..added] + after[added + 1..]
  require after[added].action is not :report(_), 0 <= end <= before.size

  spec last = last_first_tap(before, end, official, window)
  claim if end <= added { last_first_tap(after, end, official, window) == last }
  claim if end >= added { last_first_tap(after, end + 1, official, window) == last }

  if end > 0 {
    only_reports_decide_first_taps(before, after, added, end - 1, official, window)
  }
}

fn is_repeat(cue: Cue, earlier: Cue, window: Duration) -> Bool {
  cue.action == earlier.action and cue.at - earlier.at <= window
}

fn correction_targets(cues: [Cue]) -> Set<Reference> {
  claim every original: Reference { result.has(original) == is_corrected(cues, original) }

  var targets = Set<Reference>()
  for cue in cues {
    if cue.action is :amend(target, _) | :withdraw(target) { targets.add(target) }
  }

  targets
}
