import ./script

// Returns the positions, in the order of play, of the cues that a window of 2 seconds ignores.
fn ignored_among(cues: Str) -> List<Size> {
  find(script.parse("devices ann bob\n" + cues.replace("; ", "\n")).cues, 2s).keys()
}

test "a report is a double tap up to the very end of the window" {
  expect ignored_among("") == []
  expect ignored_among("0:01 ann report Goal; 0:01 ann report Goal") == [1]
  expect ignored_among("0:01 ann report Goal; 0:03 ann report Goal") == [1]
  expect ignored_among("0:01 ann report Goal; 0:03.001 ann report Goal") == []
  expect ignored_among("0:00 ann report Goal; 9999999999:00 ann report Goal") == []
  expect ignored_among("9999999999:00 ann report Goal; 9999999999:02 ann report Goal") == [1]
}

test "the window starts at the last report that wasn't a double tap" {
  taps = List.filled_by(7, second => "0:0{second} ann report Goal")
  expect ignored_among(taps.join("; ")) == [1, 2, 4, 5]
}

test "only the same text from the same official is a double tap" {
  expect ignored_among("0:01 ann report Goal; 0:02 bob report Goal") == []
  expect ignored_among("0:01 ann report Own goal; 0:02 ann report \tOwn\tgoal ") == [1]
  other_text = each("own goal", "Own  goal", "Own goal!", "Own")
  expect ignored_among("0:01 ann report Own goal; 0:02 ann report {other_text}") == []
}

test "only the official's own next report comes between two taps" {
  expect ignored_among("0:01 ann report Goal; 0:02 ann report Foul; 0:03 ann report Goal") == []
  between = each(
    "bob report Foul",
    "ann crash",
    "ann restart",
    "ann disconnect",
    "ann amend ann 0:01 Foul",
    "ann withdraw ann 0:01",
  )

  expect ignored_among("0:01 ann report Goal; 0:02 {between}; 0:03 ann report Goal") == [2]
}

test "nothing but a report is a double tap" {
  action = each("amend ann 0:01 Goal", "withdraw ann 0:01", "crash", "restart")
  expect ignored_among("0:01 ann report Goal; 0:02 ann {action}; 0:02 ann {action}") == []
}

test "a double tap that a correction names isn't ignored, but starts no new window" {
  correction = each("withdraw ann 0:02", "amend ann 00:02.000 Foul")
  taps = "0:01 ann report Goal; 0:02 ann report Goal; 0:04 ann report Goal"
  expect ignored_among(taps) == [1]
  expect ignored_among("{taps}; 9:00 {each("ann", "bob")} {correction}") == []
}

test "a correction spares only the report that it names" {
  taps = "0:01 ann report Goal; 0:01 bob report Goal; 0:02 ann report Goal; 0:02 bob report Goal"
  expect ignored_among("{taps}; 0:03 ann withdraw bob 0:02") == [2]
}

test "a correction never changes whether a report that it doesn't name is ignored" {
  texts = List.filled_by(6, _ => each("Goal", "Foul"))
  taps = List.filled_by(6, second => "0:0{second} ann report {texts[second]}").join("; ")
  for named in 0..6 {
    for correction in ["withdraw ann 0:0{named}", "amend ann 0:0{named} Dive"] {
      expect ignored_among("{taps}; 9:00 bob {correction}")
        == ignored_among(taps).filter(index => index != named)
    }
  }
}
