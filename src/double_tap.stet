// Finds the reports that come from pressing the button twice. It goes by the script alone, so no
// fault in a run can change the answer.
import ./report { NodeId, Reference }
import ./script { Cue }

spec fn is_report(cue: Cue) -> Bool { cue.action is :make(:original(_, _)) }

spec fn are_same_words(a: Cue, b: Cue) -> Bool {
  a.action is :make(:original(_, a_text))
    and b.action is :make(:original(_, b_text))
    and a_text == b_text
}

spec fn corrects(cue: Cue, original: Reference) -> Bool {
  cue.action is :make(:amendment(_, target, _) | :withdrawal(target)) and target == original
}

spec fn repeats(cue: Cue, earlier: Cue?, window: Duration) -> Bool {
  earlier is some(first) and are_same_words(first, cue) and cue.at - first.at <= window
}

// A first tap is a report that isn't a double tap. This is the official's last one before `end`.
spec fn last_first_tap(cues: [Cue], end: Int, official: NodeId, window: Duration) -> Cue? {
  decreases end
  claim if result is some(first) { is_report(first) }

  cue = try cues.get(end - 1)
  earlier = last_first_tap(cues, end - 1, official, window)
  is_own_report = cue.device == official and is_report(cue)
  if is_own_report and not repeats(cue, earlier, window) { cue } else { earlier }
}

spec fn is_double_tap(cues: [Cue], index: Int, window: Duration) -> Bool {
  repeats(cues[index], last_first_tap(cues, index, cues[index].device, window), window)
}

spec fn is_corrected(cues: [Cue], original: Reference) -> Bool {
  any cue in cues { corrects(cue, original) }
}

// Returns the positions of the cues to ignore. The cues are in the order that they play.
pub fn find(cues: [Cue], window: Duration) -> Set<Size> {
  claim every index, cue in cues {
    result.has(index)
      == (is_double_tap(cues, index, window)
        and not is_corrected(cues, Reference { author: cue.device, made_at: cue.at }))
  }

  // Only a report is ignored, and only if its official made an earlier one in the same words that
  // isn't. That one may still be amended or withdrawn.
  claim every index in result {
    index < cues.size and is_report(cues[index]) and any earlier in 0..index {
      not result.has(earlier)
        and cues[earlier].device == cues[index].device
        and are_same_words(cues[earlier], cues[index])
    }
  }

  // No correction is left waiting for an original that will never be filed.
  claim every cue in cues {
    if cue.action is :make(:amendment(_, target, _) | :withdrawal(target)) {
      every index in result { not cues[index].is_named_by(target) }
    }
  }

  corrected = correction_targets(cues)
  var ignored = Set<Size>(), last_first_taps = Map<NodeId, Size>()
  for index, cue in cues {
    invariant every done in ignored { done < index }
    invariant every official, last in last_first_taps {
      last < index
        and cues[last].device == official
        and is_report(cues[last])
        and not ignored.has(last)
    }

    invariant every official: NodeId {
      last_first_taps.get(official).map(last => cues[last])
        == last_first_tap(cues, index, official, window)
    }

    invariant every done in 0..index {
      ignored.has(done)
        == (is_double_tap(cues, done, window)
          and not corrected.has(Reference { author: cues[done].device, made_at: cues[done].at }))
    }

    reference = cue.reference() else continue
    if last_first_taps.get(cue.device) is some(last) and is_repeat(cue, cues[last], window) {
      // A correction can only be filed after its original, so ignoring that would strand it.
      if not corrected.has(reference) { ignored.add(index) }
    } else {
      last_first_taps[cue.device] = index
    }
  }

  ignored
}

// Adding a correction anywhere in a script, or taking one out, never changes whether a report that
// it doesn't name is ignored.
pub proof fn correction_affects_only_its_original(
  before: [Cue],
  after: [Cue],
  added: Size,
  target: Reference,
  window: Duration,
) {
  require added < after.size, before == after[..added] + after[added + 1..]
  require corrects(after[added], target)
  claim every index, cue in before {
    if not cue.is_named_by(target) {
      find(before, window).has(index)
        == find(after, window).has(if index < added { index } else { index + 1 })
    }
  }

  prove every index in 0..before.size {
    is_double_tap(before, index, window)
      == is_double_tap(after, if index < added { index } else { index + 1 }, window)
  } by {
    only_reports_decide_first_taps(before, after, added, index, before[index].device, window)
  }
}

proof fn only_reports_decide_first_taps(
  before: [Cue],
  after: [Cue],
  added: Size,
  end: Int,
  official: NodeId,
  window: Duration,
) {
  require added < after.size, before == after[..added] + after[added + 1..]
  require not is_report(after[added]), 0 <= end <= before.size

  spec last = last_first_tap(before, end, official, window)
  claim if end <= added { last_first_tap(after, end, official, window) == last }
  claim if end >= added { last_first_tap(after, end + 1, official, window) == last }

  if end > 0 {
    only_reports_decide_first_taps(before, after, added, end - 1, official, window)
  }
}

fn is_repeat(cue: Cue, earlier: Cue, window: Duration) -> Bool {
  :make(:original(_, text)) = cue.action else return false
  :make(:original(_, earlier_text)) = earlier.action else return false
  text == earlier_text and cue.at - earlier.at <= window
}

fn correction_targets(cues: [Cue]) -> Set<Reference> {
  claim every original: Reference { result.has(original) == is_corrected(cues, original) }

  Set.of(cues.filter_map(cue => cue.target()))
}
