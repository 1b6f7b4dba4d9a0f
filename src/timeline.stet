// Puts what happens in a run into words. `names` has each device's name, by id.
import unicode
import ./blame { Holdup }
import ./device { Status }
import ./match_time
import ./node { Message, Obstacle }
import ./report { Content, Reference, Report }
import ./simulation { Entry, Happening, KeptBecause }

// How much of a run to show. Each level includes those before it.
pub type Detail = summary | events | messages

pub fn is_shown(happening: Happening, detail: Detail) -> Bool {
  match detail {
    :summary => false
    :events => happening is not (:sent(_, _) | :received(_) | :missed(_))
    :messages => true
  }
}

pub fn line(entry: Entry, names: [Text]) -> Text {
  width = names.map(name => unicode.display_width(name)).max() else panic("a script has a device")
  name = unicode.pad_end(names[entry.device], width)
  "{match_time.format(entry.at)}  {name}  {describe(entry.happening, names)}"
}

fn describe(happening: Happening, names: [Text]) -> Text {
  match happening {
    :filed(report) => "files {label(report, names)}: {describe_content(report.content, names)}"
    :kept(content, because) => {
      text = describe_content(content, names)
      "{reason_for_keeping(because)}, so its official will file later: {text}"
    }
    :ignored(text) => "ignores a double tap: {text}"
    :released(position, report) => "releases {label(report, names)} as #{position}"
    :waiting(holdup) => describe_holdup(holdup, names)
    :crashed => "crashes"
    :restarted => "restarts"
    :disconnected => "is disconnected"
    :reconnected => "is reconnected"
    :sent(message, copies) => "-> {names[message.to]} {contents(message, names)}{fate(copies)}"
    :received(message) => "<- {names[message.from]} {contents(message, names)}"
    :missed(message) => "<- {names[message.from]} {contents(message, names)} (missed)"
  }
}

table reason_for_keeping(because: KeptBecause) -> Str {
  :device_is_down      => "is down"
  :original_is_missing => "doesn't hold that report yet"
}

pub fn describe_content(content: Content, names: [Text]) -> Text {
  match content {
    :original(_, text) => text
    :amendment(_, target, text) => "amends {describe_reference(target, names)}: {text}"
    :withdrawal(target) => "withdraws {describe_reference(target, names)}"
  }
}

fn describe_reference(reference: Reference, names: [Text]) -> Text {
  "{names[reference.author]} {match_time.format(reference.made_at)}"
}

// A report's stamp and author, which are its place in the order.
pub fn label(report: Report, names: [Text]) -> Text { "{report.stamp}/{names[report.author]}" }

pub fn describe_holdup(holdup: Holdup, names: [Text]) -> Text {
  culprits = holdup.culprits.map(((id, status)) => describe_culprit(names[id], status))
  reasons = Obstacle.all.filter_map(obstacle => {
    peers = holdup.obstacles.filter(pair => pair.1 == obstacle).map(pair => names[pair.0])
    if peers.is_empty() { none } else { some("{reason(obstacle)} {peers.join(", ")}") }
  })

  "waits for {culprits.join(", ")}: {label(holdup.report, names)} {reasons.join(", and ")}"
}

pub fn describe_culprit(name: Str, status: Status) -> Text {
  match status {
    :running => "{name} (messages late or lost)"
    :recovering | :disconnected | :down => "{name} ({status.label})"
  }
}

table reason(obstacle: Obstacle) -> Str {
  :not_acknowledged     => "isn't acknowledged by"
  :reports_on_their_way => "may follow reports still to come from"
}

fn contents(message: Message, names: [Text]) -> Text {
  var text = "stamp {message.acknowledgment.stamp}, holds {message.acknowledgment.counts}"
  for report in message.reports { text.add(", report {label(report, names)}") }
  if message.wants_reply { text.add(", please reply") }
  text
}

table fate(copies: Size) -> Str {
  0    => " (lost)"
  1    => ""
  else => " (repeated)"
}

test "a holdup names its culprits first, and then what's missing" {
  holdup = Holdup {
    report: Report { author: 0, number: 0, stamp: 7, content: Frozen.of(:original(0s, "foul")) },
    obstacles: [(1, :not_acknowledged), (2, :reports_on_their_way), (3, :not_acknowledged)],
    culprits: [(0, :down), (2, :running)],
  }

  expect describe_holdup(holdup, ["ann", "bob", "cy", "di"])
    == "waits for ann (down), cy (messages late or lost): 7/ann isn't acknowledged by bob, di, "
      + "and may follow reports still to come from cy"
}

test "names line up by their width on screen" {
  names: List<Text> = ["Zoe\u{308}", "ann", "主審"]
  lines = List.filled_by(3, device => line(Entry { at: 0s, device, happening: :crashed }, names))
  expect lines
    == ["00:00.000  Zoe\u{308}   crashes", "00:00.000  ann   crashes", "00:00.000  主審  crashes"]
}

test "a correction is shown with the author and time of its original" {
  target = Reference { author: 1, made_at: 12m }
  names: List<Text> = ["ann", "bob"]
  expect describe_content(:amendment(13m, target, "Goal"), names) == "amends bob 12:00.000: Goal"
  expect describe_content(:withdrawal(target), names) == "withdraws bob 12:00.000"
}
