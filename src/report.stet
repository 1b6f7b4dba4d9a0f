// An incident report, and the one order in which every device releases them.

// A device's position among all the devices, sorted by name. So comparing ids compares names.
pub type NodeId = Size

// A Lamport time.
pub type Stamp = Int where it >= 0

// How a correction names an original: by whose official made it, and when.
pub data Reference { author: NodeId, made_at: Duration }

// What an official has to say. It may be filed later than it was made.
pub type Content =
  | original(made_at: Duration, Text)
  | amendment(made_at: Duration, Reference, Text)
  | withdrawal(Reference)

// Returns the original that this corrects, or none if it isn't a correction.
pub fn Content.target(self) -> Reference? {
  match self {
    :original(_, _) => none
    :amendment(_, target, _) | :withdrawal(target) => target
  }
}

// Returns how a correction would name this, or none if it's a correction itself.
pub fn Content.reference(self, author: NodeId) -> Reference? {
  :original(made_at, _) = self else return none
  Reference { author, made_at }
}

pub data Report {
  author: NodeId,
  number: Size,  // How many reports the author had filed before this one. It reveals a gap.
  stamp: Stamp,
  content: Frozen<Content>,  // Shared, since a backlog puts millions of copies in flight.
}

pub spec fn Report.is_named_by(self, target: Reference) -> Bool {
  @author == target.author and @content is :original(made_at, _) and made_at == target.made_at
}

pub fn Report.reference(self) -> Reference? { @content.reference(@author) }

pub fn Report.precedes(self, other: Report) -> Bool {
  claim result == (@stamp < other.stamp or (@stamp == other.stamp and @author < other.author))

  (@stamp, @author) < (other.stamp, other.author)
}

test "the stamp decides the order, and the author breaks a tie" {
  first = Report { author: 1, number: 0, stamp: 4, content: Frozen.of(:original(0s, "goal")) }
  second = Report { author: 0, number: 1, stamp: 5, content: Frozen.of(:original(0s, "foul")) }
  third = Report { author: 1, number: 1, stamp: 5, content: Frozen.of(:original(0s, "corner")) }
  expect first.precedes(second) and second.precedes(third)
  expect not third.precedes(second) and not second.precedes(first) and not first.precedes(first)
}
