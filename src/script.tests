test "names are sorted, and cues are put in order of time" {
  script = parse("""
    # A comment, and then a blank line.

    devices referee fourth Video
    2:00    fourth   crash
    1:00.5\treferee  report  Foul by #7,  à la Zidane
    2:00    fourth   restart
    0:00    Video    disconnect
    90:00   Video    reconnect
    """)

  expect script.names == ["Video", "fourth", "referee"]
  expect script.cues == [
    Cue { at: 0s, device: 0, action: :disconnect },
    Cue { at: 60500ms, device: 2, action: :make(:original(60500ms, "Foul by #7,  à la Zidane")) },
    Cue { at: 2m, device: 1, action: :crash },
    Cue { at: 2m, device: 1, action: :restart },
    Cue { at: 90m, device: 0, action: :reconnect },
  ]
}

test "a file from a Windows editor is read" {
  expect parse("\u{FEFF}devices ann\r\n0:01 ann crash\r\n").cues.size == 1
}

fn refusal(text: Str) -> (Int, Problem)? {
  _ = parse(text) catch bad { return (bad.line_number, bad.problem) }
  none
}

test refusal {
  "devices ann"                           => none
  ""                                      => (1, :no_devices)
  "\ndevices"                             => (2, :no_devices)
  "0:01 ann crash"                        => (1, :no_devices)
  "devices ann bob ann"                   => (1, :repeated_name)
  "devices ann\nsoon ann crash"           => (2, :bad_time)
  "devices ann\n0:01 bob crash"           => (2, :unknown_device)
  "devices ann\n0:01 ann"                 => (2, :unknown_action)
  "devices ann\n0:01 ann report "         => (2, :empty_report)
  "devices ann\n0:01 ann crash now"       => (2, :extra_text)
  "devices ann\n0:01 ann report \u{1B}[m" => (2, :unprintable)
}

// In the order of their bytes, which isn't the order that a dictionary or a person would choose.
const names_in_order: List<Text> = ["Zoe", "ann", "ar10", "ar2", "Émile"]

type Device = Int where 0 <= it < 5
type Second = Int where 0 <= it <= 2
data Line { second: Second, device: Device }

test "each cue goes to its own device, and those with the same time stay in the order written" (
  lines: List<Line>,
) {
  // The copies make the list long enough for an unstable sort to show.
  var text = "devices ar2 Émile ann Zoe ar10\n", by_second = List.filled(3, List<Cue>())
  for index, line in lines + lines + lines + lines {
    text.add("0:0{line.second} {names_in_order[line.device]} report #{index}\n")
    at = line.second * 1s
    cue = Cue { at, device: line.device, action: :make(:original(at, "#{index}")) }
    by_second[line.second].push(cue)
  }

  script = parse(text)
  expect script.names == names_in_order and script.cues == by_second.flat_map(cues => cues)
}

test "a comment can't hide a report behind a stray line break" {
  expect refusal("devices ann\n# Second half\r45:00 ann report Goal\n") == (2, :unprintable)
}

const every_kind_of_line: List<Text> = [
  "# First",
  "",
  "devices ann",
  " # Second ",
  "0:01 ann report Goal",
  " \t",
  "0:02 ann crash",
]

test "a control character or a line separator is refused anywhere in any kind of line" {
  opening = each("", "\u{FEFF}")
  line_end = each("\n", "\r\n")
  has_last_line_end = each(false, true)
  for code in 0..=0x2029 {
    if code is not (0..=8 | 0x0B..=0x1F | 0x7F..=0x9F | 0x2028 | 0x2029) { continue }
    control = Char.of(u32(code)) else panic("it's a character")
    for index, line in every_kind_of_line {
      for at in 0..=line.size {
        var damaged = copy every_kind_of_line
        if has_last_line_end { damaged.push("") }
        damaged[index].insert(at, "{control}")
        text = "{opening}{damaged.join(line_end)}"

        // A carriage return directly before a line feed is part of the line's end.
        is_line_end =
          control == '\r' and at == line.size and line_end == "\n" and index < damaged.size - 1
        expect refusal(text) == if is_line_end { none } else { (index + 1, :unprintable) }
      }
    }
  }
}

test "tabs and spaces at either end of any line change nothing" {
  opening = each("", "\u{FEFF}")
  line_end = each("\n", "\r\n")
  gap = each("\t", " ", "\t \t")
  padded = every_kind_of_line.map(line => "{gap}{line}{gap}").join(line_end)
  expect parse("{opening}{padded}") == parse(every_kind_of_line.join("\n"))
}

// The words that a devices line might have, in the order of their bytes.
table Word     | text: Str | is_name: Bool {
  hash         | "#"       | false
  hash_first   | "#1"      | false
  plain        | "ann"     | true
  hash_last    | "ann#"    | true
  hash_between | "ar#2"    | true
}

type Gap = Text where it is " " | "\t" | " \t "

test "a script has just the devices that it names, or is refused for the first reason" (
  words: List<(Gap, Word)>,
) {
  text = "# Cup tie\ndevices" + words.map(((gap, word)) => "{gap}{word.text}").join("")
  named = Word.all.filter(word => words.any(((_, written)) => written == word))
  if words.is_empty() {
    expect refusal(text) == (2, :no_devices)
  } else if not named.all(word => word.is_name) {
    expect refusal(text) == (2, :comment_as_name)
  } else if words.size > 100 {
    expect refusal(text) == (2, :too_many_names)
  } else if named.size < words.size {
    expect refusal(text) == (2, :repeated_name)
  } else {
    expect parse(text).names == named.map(word => copy word.text)
  }
}

test "a list of any length is refused for the first of its problems, if it has any" {
  count = each(3, 99, 100, 101, 102, 1000)
  has_control = each(false, true)
  has_keyword = each(true, false)
  has_remark = each(false, true)
  has_repeat = each(false, true)

  // The later a problem is in the order, the sooner it comes in the line.
  var names = List.filled_by(count, id => "d{id}")
  if has_repeat { names[1] = "d0" }
  if has_remark { names[count - 1] = "#last" }
  if has_control { names[count - 1].add("\u{7}") }
  keyword = if has_keyword { "devices" } else { "device" }
  text = "\n{keyword} {names.join(" ")}"

  problems: List<(Bool, Problem)> = [
    (has_control, :unprintable),
    (not has_keyword, :no_devices),
    (has_remark, :comment_as_name),
    (count > 100, :too_many_names),
    (has_repeat, :repeated_name),
  ]
  if problems.first_where(((applies, _)) => applies) is some((_, problem)) {
    expect refusal(text) == (2, problem)
  } else {
    expect parse(text).names == names.sorted()
  }
}

test "a correction names its original by author and time" {
  script = parse("""
    devices bob ann
    0:01 bob report   Goal
    0:02 ann amend    bob  00:01.000  Own goal,  #4
    0:03 bob withdraw\tbob\t0:01.0
    """)

  goal = Reference { author: 1, made_at: 1s }
  expect script.cues[1..] == [
    Cue { at: 2s, device: 0, action: :make(:amendment(2s, goal, "Own goal,  #4")) },
    Cue { at: 3s, device: 1, action: :make(:withdrawal(goal)) },
  ]
}

fn correction_refusal(action: Str) -> (Int, Problem)? {
  refusal("devices ann\n0:01 ann report Goal\n0:02 ann {action}")
}

test correction_refusal {
  "amend"                 => (3, :unknown_device)
  "amend bob 0:01 Foul"   => (3, :unknown_device)
  "withdraw bob soon now" => (3, :unknown_device)
  "amend ann Foul"        => (3, :bad_time)
  "withdraw ann"          => (3, :bad_time)
  "withdraw ann 0:1 now"  => (3, :bad_time)
  "amend ann 0:01"        => (3, :empty_report)
  "withdraw ann 0:01 now" => (3, :extra_text)
}

test "a correction can't be corrected, and doesn't make a report at its time ambiguous" {
  text = "devices ann\n0:01 ann report Goal\n0:02 ann withdraw ann 0:01\n0:03 ann withdraw ann 0:02"
  expect refusal(text) == (4, :no_original)
  expect refusal("{text}\n0:02 ann report Foul") == none
}

test "any other bad line is reported before a correction that matches nothing" {
  expect refusal("devices ann\n0:02 ann withdraw ann 0:01\n0:03 ann report") == (3, :empty_report)
}

type Name = ann | bob
type Deed = report | crash | amend(Name, Second) | withdraw(Name, Second)

test "a script is refused at the first correction that doesn't follow its one report" (
  all_lines: List<(Second, Name, Deed)>,
) {
  // A long script nearly always has a bad correction, so each one that's found is taken out.
  var lines = copy all_lines
  loop {
    var text = "devices ann bob\n", first_bad: Int? = none
    for index, (second, name, deed) in lines {
      text.add("\n0:0{second} {name.name} ")
      text.add(match deed {
        :report => "report Goal\n"
        :crash => "crash\n"
        :amend(author, at) => "amend {author.name} 00:0{at}.0 Foul\n"
        :withdraw(author, at) => "withdraw {author.name} 0:0{at}\n"
      })

      (:amend(author, at) | :withdraw(author, at)) = deed else continue
      played =
        lines.filter(line => line.0 < second) + lines[..index].filter(line => line.0 == second)
      original = (at, author, Deed.report)
      is_good = lines.count(line => line == original) == 1 and played.has(original)
      if not is_good and first_bad is none { first_bad = index }
    }

    expect refusal(text) == first_bad.map(index => (2 * index + 3, Problem.no_original))
    _ = lines.remove(first_bad else return)
  }
}
