// What a device keeps on its disk, which is all that survives a crash. Each method is one atomic
// write, and it's done before any message that depends on it is sent.
import ./report { Content, NodeId, Report, Stamp }

pub type Journal {
  pub readonly owner: NodeId,
  pub readonly clock: Stamp,
  pub readonly held: List<List<Report>>,  // For each author, its first reports, with no gaps.
  pub readonly released: List<Size>,      // For each author, how many of those are in the log.
  pub readonly log: List<Report>,
}
  claim @owner < @held.size and @released.size == @held.size
  claim every author in 0..@held.size { @released[author] <= @held[author].size }

  // Each report is in its own place, and the clock has reached its stamp.
  claim every author in 0..@held.size {
    every number, report in @held[author] {
      report.author == author and report.number == number and 1 <= report.stamp <= @clock
    }
  }

  // The owner's stamps rise with each report.
  claim every later in 0..@held[@owner].size {
    every earlier in 0..later { @held[@owner][earlier].stamp < @held[@owner][later].stamp }
  }

  // The log has just the reports that are counted as released.
  claim every report in @log {
    holds(@held, report) and report.number < @released[report.author]
  }

  claim every author in 0..@held.size {
    every number in 0..@released[author] { @log.has(@held[author][number]) }
  }

pub spec fn holds(held: [List<Report>], report: Report) -> Bool {
  report.author < held.size
    and report.number < held[report.author].size
    and held[report.author][report.number] == report
}

// The reports that the owner has filed.
pub spec fn Journal.filed(self) -> [Report] { @held[@owner] }

// Nothing on the earlier disk has been lost, and what was filed since has a stamp beyond its clock.
pub spec fn Journal.grew_from(self, earlier: Journal) -> Bool {
  @owner == earlier.owner
    and @held.size == earlier.held.size
    and @clock >= earlier.clock
    and (every author in 0..@held.size { earlier.held[author].is_prefix_of(@held[author]) })
    and every number in earlier.filed().size..@filed().size {
      @filed()[number].stamp > earlier.clock
    }
}

pub fn Journal.new(owner: NodeId, node_count: Size) -> Journal {
  require owner < node_count

  Journal {
    owner,
    clock: 0,
    held: List.filled(node_count, List<Report>()),
    released: List.filled(node_count, Size(0)),
    log: [],
  }
}

// Counts a stamp or a packet. Running out of them is the only panic that a cluster's steps allow.
pub fn one_more(count: Int) -> Int { count + 1 }

// Advances the clock for an event, and returns the event's stamp.
pub fn Journal.tick(edit self) -> Stamp {
  claim result == @clock == old @clock + 1

  @clock = one_more(@clock)
  @clock
}

// Advances the clock past a stamp that was received.
pub fn Journal.witness(edit self, stamp: Stamp) {
  claim @clock > old @clock and @clock > stamp

  @clock = one_more(max(@clock, stamp))
}

pub fn Journal.file(edit self, content: Content) -> Report {
  claim result.content.value == content and result.author == @owner and result.stamp > old @clock
  claim @held[@owner] == old @held[@owner] + [result]

  stamp = @tick()
  report = Report { author: @owner, number: @held[@owner].size, stamp, content: Frozen.of(content) }
  @held[@owner].push(report)
  report
}

// Saves another device's report if it's that device's next one. A repeat is ignored, and so is a
// report that follows a gap, since its author will send it again.
pub fn Journal.accept(edit self, report: Report) {
  require report.author < @held.size, report.author != @owner, 1 <= report.stamp <= @clock

  if report.number == @held[report.author].size { @held[report.author].push(report) }
}

// Returns the author's first report that's held here and isn't in the log yet.
pub fn Journal.first_unreleased(self, author: NodeId) -> read Report? {
  @held[author].get(@released[author])
}

// Of the first unreleased reports of this many authors, `earliest` is the one that comes first.
pub spec fn Journal.is_earliest_among(self, author_count: Int, earliest: Report?) -> Bool {
  report = earliest
    else return every author in 0..author_count { @released[author] == @held[author].size }

  holds(@held, report)
    and report.number == @released[report.author]
    and every author in 0..author_count {
      if author != report.author and @released[author] < @held[author].size {
        report.precedes(@held[author][@released[author]])
      }
    }
}

// Returns the earliest report that's held here and isn't in the log yet.
pub fn Journal.next_in_line(self) -> Report? {
  claim @is_earliest_among(@held.size, result)

  var earliest: Report? = none
  for author in 0..@held.size {
    report = @first_unreleased(author) else continue
    if earliest is some(other) and other.precedes(report) { continue }
    earliest = report
  }

  earliest
}

// Adds the author's first unreleased report to the log. The log and the count change in the same
// write, so a crash can't make a report be released twice.
pub fn Journal.release(edit self, author: NodeId) {
  require author < @held.size, @released[author] < @held[author].size

  @log.push(@held[author][@released[author]])
  @released[author] += 1
}
