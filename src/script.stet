// Reads the script of a match: which devices there are, and what happens to them and when.
import ./match_time
import ./report { Content, NodeId, Reference }

const max_devices = 100

// The official makes a report or a correction, or else something happens to the device.
pub type Action = make(Content) | crash | restart | disconnect | reconnect

pub data Cue { at: Duration, device: NodeId, action: Action } where action.agrees_with(at)

// A report or an amendment carries the time of its line.
fn Action.agrees_with(self, at: Duration) -> Bool {
  :make(:original(made_at, _) | :amendment(made_at, _, _)) = self else return true
  made_at == at
}

// Returns the original that this corrects, or none if it isn't a correction.
pub fn Cue.target(self) -> Reference? {
  :make(content) = @action else return none
  content.target()
}

// Returns how a correction would name this, or none if it isn't a `report` line.
pub fn Cue.reference(self) -> Reference? {
  :make(content) = @action else return none
  content.reference(@device)
}

pub type Script {
  pub readonly names: List<Text>,  // Indexed by NodeId.
  pub readonly cues: List<Cue>,    // In order of time, and then of line.
}
  // Reports with equal stamps are ordered by id, which is only right if ids follow names.
  claim every id in 1..@names.size { @names[id - 1] < @names[id] }
  claim @names.size > 0 and every cue in @cues { cue.device < @names.size }

  // A run's memory grows with the cube of the number of devices.
  claim @names.size <= 100

  // A remark never becomes a device.
  claim every name in @names { not name.starts_with("#") }

  // A run's deadline is counted from the last cue, so that has to be the latest.
  claim every index in 1..@cues.size { @cues[index - 1].at <= @cues[index].at }

pub table Problem | message: Str {
  unprintable     | "the line has a control character"
  no_devices      | "expected `devices` and at least one name"
  comment_as_name | "a name can't begin with `#`, and a comment needs a line of its own"
  too_many_names  | "a match can have at most 100 devices"
  repeated_name   | "two devices have the same name"
  bad_time        | "expected a time such as 12:05 or 12:05.250"
  unknown_device  | "expected the name of one of the devices"
  unknown_action  | "expected report, amend, withdraw, crash, restart, disconnect or reconnect"
  empty_report    | "the report has no text"
  extra_text      | "only a report takes text"
  no_original     | "expected the author and time of exactly one earlier report"
}

pub data BadLine { line_number: Int, problem: Problem }

pub fn parse(text: Str) -> Script {
  // No control character gets through, other than a tab or the end of a line.
  claim if succeeds {
    every line in text.trim_prefix("\u{FEFF}").lines() {
      line.chars.all(c => c == '\t' or not c.is_unsafe_to_print())
    }
  }

  var names = List<Text>(), cues = List<Cue>(), line_numbers = List<Int>()
  for index, raw_line in text.trim_prefix("\u{FEFF}").lines() {
    {
      // This comes first, since trim would drop a form feed or a carriage return.
      if raw_line.chars.any(c => c != '\t' and c.is_unsafe_to_print()) { fail Problem.unprintable }
      line = raw_line.replace("\t", " ").trim()
      if line.is_empty() or line.starts_with("#") { continue }
      if names.is_empty() {
        names = parse_names(line)
      } else {
        cues.push(parse_cue(line, names))
        line_numbers.push(index + 1)
      }
    } catch problem {
      fail BadLine { line_number: index + 1, problem }
    }
  }

  if names.is_empty() { fail BadLine { line_number: 1, problem: :no_devices } }
  if find_bad_correction(cues) is some(index) {
    fail BadLine { line_number: line_numbers[index], problem: :no_original }
  }

  cues.sort_by(cue => cue.at)
  Script { names, cues }
}

pub spec fn Cue.is_named_by(self, target: Reference) -> Bool {
  @action is :make(:original(_, _)) and @device == target.author and @at == target.made_at
}

// The cue isn't a correction, or else it names exactly one report, which plays before it.
spec fn has_valid_target(cues: [Cue], index: Int) -> Bool {
  :make(:amendment(_, target, _) | :withdrawal(target)) = cues[index].action else return true
  any original in 0..cues.size {
    cues[original].is_named_by(target)
      and (every other, cue in cues { other == original or not cue.is_named_by(target) })
      and (target.made_at < cues[index].at
        or (target.made_at == cues[index].at and original < index))
  }
}

// The cues are in the order written.
fn find_bad_correction(cues: [Cue]) -> Size? {
  claim if result is some(index) { index < cues.size and not has_valid_target(cues, index) }
  claim every index in 0..(result else cues.size) { has_valid_target(cues, index) }

  var positions = Map<Reference, Size>(), ambiguous = Set<Reference>()
  for index, cue in cues {
    invariant every target, position in positions {
      position < index and cues[position].is_named_by(target)
    }

    invariant every target: Reference {
      ambiguous.has(target) == any done in 0..index {
        cues[done].is_named_by(target) and positions.get(target) != done
      }
    }

    invariant every target in ambiguous { positions.has(target) }

    reference = cue.reference() else continue
    if positions.has(reference) { ambiguous.add(reference) } else { positions[reference] = index }
  }

  for index, cue in cues {
    target = cue.target() else continue
    original = positions.get(target) else return index
    if ambiguous.has(target) or (cue.at, index) < (target.made_at, original) { return index }
  }

  none
}

fn parse_names(line: Str) -> List<Text> {
  claim if succeeds {
    every id in 1..result.size { result[id - 1] < result[id] }
  }

  claim if succeeds {
    result.size <= max_devices and every name in result { not name.starts_with("#") }
  }

  // The devices are exactly the words after the keyword.
  claim if succeeds {
    is_permutation(result, first_word(line).1.words().map(name => copy name))
  }

  (keyword, rest) = first_word(line)
  if keyword != "devices" or rest.is_empty() { fail Problem.no_devices }
  if rest.words().any(name => name.starts_with("#")) { fail Problem.comment_as_name }
  if rest.words().count() > max_devices { fail Problem.too_many_names }
  var names = rest.words().map(name => copy name)

  // What was checked of the words is true of their copies, and sorting only moves those.
  prove every name in names { not name.starts_with("#") }
  names.sort()
  for id in 1..names.size {
    if names[id - 1] >= names[id] { fail Problem.repeated_name }
  }

  names
}

fn parse_cue(line: Str, names: [Text]) -> Cue {
  (time, after_time) = first_word(line)
  (name, after_name) = first_word(after_time)
  (verb, text) = first_word(after_name)
  at = match_time.parse(time) else fail Problem.bad_time
  Cue { at, device: parse_device(name, names), action: parse_action(verb, text, at, names) }
}

fn parse_device(name: Str, names: [Text]) -> NodeId {
  names.find_where(each_name => each_name == name) else fail Problem.unknown_device
}

fn parse_action(verb: Str, text: Str, at: Duration, names: [Text]) -> Action {
  action: Action = match verb {
    "report" if text.is_empty() => fail Problem.empty_report
    "report" => return :make(:original(at, text))
    "amend" => {
      (target, new_text) = parse_reference(text, names)
      if new_text.is_empty() { fail Problem.empty_report }
      return :make(:amendment(at, target, new_text))
    }
    "withdraw" => {
      (target, rest) = parse_reference(text, names)
      if not rest.is_empty() { fail Problem.extra_text }
      return :make(:withdrawal(target))
    }
    "crash" => :crash
    "restart" => :restart
    "disconnect" => :disconnect
    "reconnect" => :reconnect
    else => fail Problem.unknown_action
  }

  if not text.is_empty() { fail Problem.extra_text }
  action
}

// Reads an author and a time, and returns what follows them too.
fn parse_reference(text: Str, names: [Text]) -> (Reference, Str) {
  (name, after_name) = first_word(text)
  (time, rest) = first_word(after_name)
  author = parse_device(name, names)
  made_at = match_time.parse(time) else fail Problem.bad_time
  (Reference { author, made_at }, rest)
}

// Returns the first word, and what follows it.
fn first_word(text: Str) -> (Str, Str) {
  (word, rest) = text.cut(' ')
  (word, (rest else "").trim_start())
}
