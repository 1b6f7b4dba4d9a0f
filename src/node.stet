// The rules that each device follows. A node uses no clock, disk or network of its own. Its caller
// tells it what has happened, and then asks what it can release and what it has to send.
import ./journal { Journal, holds }
import ./report { Content, NodeId, Report, Stamp }

// A longer backlog goes in several messages, so a resend costs the same however long a silence is.
const max_reports_per_message = 32

// "At this stamp, my disk held this many reports by each author." The sender's own count is how
// many it had filed, which tells the receiver whether any are still on their way.
pub data Acknowledgment { stamp: Stamp, counts: List<Size> }

// The sender held the report, and said so with a higher stamp.
pub fn Acknowledgment.covers(self, report: Report) -> Bool {
  @stamp > report.stamp and @counts[report.author] > report.number
}

// The acknowledgment is true of its sender's disk. It stays true as that disk grows.
pub spec fn Acknowledgment.is_true_of(self, sender: Journal) -> Bool {
  @counts.size == sender.held.size
    and @stamp <= sender.clock
    and (every author in 0..@counts.size { @counts[author] <= sender.held[author].size })
    and every number in @counts[sender.owner]..sender.filed().size {
      sender.filed()[number].stamp > @stamp
    }
}

pub data Message {
  from: NodeId,
  to: NodeId,
  acknowledgment: Acknowledgment,
  reports: List<Report>,  // The sender's first reports that the receiver hasn't acknowledged.
  wants_reply: Bool,
}

pub spec fn Message.is_true_of(self, sender: Journal) -> Bool {
  @from == sender.owner
    and @to < sender.held.size
    and @to != @from
    and @acknowledgment.is_true_of(sender)
    and every report in @reports {
      report.author == @from and holds(sender.held, report) and report.stamp < @acknowledgment.stamp
    }
}

// The message acknowledges all that its sender holds, and starts with the first of the sender's
// reports that the receiver isn't known to have.
pub spec fn Message.is_up_to_date_with(self, sender: Node) -> Bool {
  journal = sender.journal
  delivered = max(sender.latest[@to].counts[@from], journal.released[@from])
  (every author, reports in journal.held { @acknowledgment.counts[author] == reports.size })
    and @reports.first() == journal.filed().get(delivered)
}

// Why a peer keeps a report from being released.
pub type Obstacle = not_acknowledged | reports_on_their_way

// The message that a peer is due. A question is an update that asks for one in return.
type Due = nothing | update | question

pub type Node {
  pub readonly journal: Journal,
  pub readonly latest: List<Acknowledgment>,  // For each peer, the one with the highest stamp.
  due: List<Due>,
}
  claim @latest.size == @journal.held.size and @due.size == @journal.held.size
  claim every acknowledgment in @latest { acknowledgment.counts.size == @journal.held.size }
  claim @due[@journal.owner] == :nothing

// The node knows of no acknowledgment, and has nothing to send.
pub spec fn Node.has_only_its_disk(self) -> Bool {
  (every due in @due { due == :nothing }) and every acknowledgment in @latest {
    acknowledgment.stamp == 0 and every count in acknowledgment.counts { count == 0 }
  }
}

// Starts a node from its disk, which is all that it has after a crash. It no longer knows what its
// peers have acknowledged, and finds out by asking them when it next resends.
pub fn Node.new(take journal: Journal) -> Node {
  claim result.journal == old journal and result.has_only_its_disk()

  node_count = journal.held.size
  silence = Acknowledgment { stamp: 0, counts: List.filled(node_count, Size(0)) }
  Node {
    journal,
    latest: List.filled(node_count, silence),
    due: List.filled(node_count, Due.nothing),
  }
}

// The disk has only grown, and the log is as it was.
pub spec fn Node.kept_log_of(self, earlier: Node) -> Bool {
  @journal.grew_from(earlier.journal)
    and @journal.log == earlier.journal.log
    and @journal.released == earlier.journal.released
}

// A message to the peer is waiting to be sent.
pub spec fn Node.owes(self, peer: Int) -> Bool { @due[peer] != :nothing }
pub spec fn Node.owed_count(self) -> Int { @due.count(due => due != :nothing) }

// That message will ask for a reply.
pub spec fn Node.will_ask(self, peer: Int) -> Bool { @due[peer] == :question }

// The peer holds up the next report in line, or hasn't acknowledged all of this node's reports.
pub spec fn Node.needs_answer_from(self, peer: Int) -> Bool {
  own = @journal.owner
  is_undelivered = max(@latest[peer].counts[own], @journal.released[own]) < @journal.filed().size
  peer != own
    and (is_undelivered or (@journal.next_in_line() is some(next) and @waits_for(peer, next)))
}

pub fn Node.file(edit self, content: Content) -> ignorable Report {
  claim @kept_log_of(old self) and @latest == old @latest
  claim result.content.value == content and @journal.filed() == (old @journal).filed() + [result]
  claim every author in 0..@latest.size {
    if author != @journal.owner { @journal.held[author] == old @journal.held[author] }
  }

  // A report never goes ahead of one that its author had already seen.
  claim every reports in old @journal.held {
    every seen in reports { seen.stamp < result.stamp }
  }

  @update_everyone()
  @journal.file(content)
}

// Newer word from the sender is kept, a question is to be answered, and the first report is saved
// if it's the one that this node needed next.
pub spec fn Node.has_taken_in(self, message: Message, earlier: Node) -> Bool {
  peer = message.from
  needed = earlier.journal.held[peer].size
  (message.acknowledgment.stamp <= earlier.latest[peer].stamp
      or @latest[peer] == message.acknowledgment)
    and (not message.wants_reply or @owes(peer))
    and (message.reports.first()?.number != needed or @journal.held[peer].size > needed)
}

// Takes in a message, which may be late, out of order or a repeat. Returns the reports that are
// new.
pub fn Node.receive(edit self, message: Message) -> ignorable List<Report> {
  require message.to == @journal.owner, message.from != @journal.owner
  require message.acknowledgment.counts.size == @latest.size
  proved require every report in message.reports { report.author == message.from }
  claim @kept_log_of(old self) and @journal.clock > message.acknowledgment.stamp
  claim @has_taken_in(message, old self)
  claim @journal.held[message.from] == old @journal.held[message.from] + result
  claim every peer in 0..@latest.size {
    @latest[peer] == old @latest[peer]
      or (peer == message.from and @latest[peer] == message.acknowledgment)
  }

  // All that's new on the disk came in the message.
  claim every author in 0..@latest.size {
    every number in (old @journal.held[author].size)..@journal.held[author].size {
      author == message.from and message.reports.has(@journal.held[author][number])
    }
  }

  peer = message.from
  held_before = @journal.held[peer].size
  @journal.witness(message.acknowledgment.stamp)
  for report in message.reports { @journal.accept(report) }
  if message.acknowledgment.stamp > @latest[peer].stamp { @latest[peer] = message.acknowledgment }

  // Only news or a question is answered. Otherwise two nodes could answer each other forever.
  if message.wants_reply { @update(peer) }
  if @journal.held[peer].size > held_before {
    @update_everyone()
    if @is_missing_reports_of(peer) { @due[peer] = :question }
  }

  @journal.held[peer][held_before..]
}

// Asks again each peer that holds up the log, or hasn't acknowledged all of this node's reports.
// Call it at intervals for as long as a report is waiting. A node never gives up on a peer.
pub fn Node.resend(edit self) {
  claim @journal == old @journal and @latest == old @latest
  claim every peer in 0..@latest.size {
    if (old self).needs_answer_from(peer) { @will_ask(peer) } else { @due[peer] == old @due[peer] }
  }

  next = @journal.next_in_line() else return
  filed = @journal.held[@journal.owner].size
  for peer in 0..@due.size {
    if peer == @journal.owner { continue }
    if @obstacle(peer, next) is not none or @delivered_count(peer) < filed {
      @due[peer] = :question
    }
  }
}

// Returns the next message to send, or none once every peer has had what it's due.
pub fn Node.next_message(edit self) -> Message? {
  claim @kept_log_of(old self) and @journal.held == old @journal.held and @latest == old @latest
  claim if result is some(message) { message.is_true_of(@journal) }
  claim if result is some(message) {
    message.is_up_to_date_with(self)
      and message.acknowledgment.stamp > old @journal.clock
      and message.wants_reply == (old self).will_ask(message.to)
      and @due == (old @due).with_item_at(message.to, :nothing)
      and @owed_count() < (old self).owed_count()
  } else {
    every peer in 0..@latest.size { not (old self).owes(peer) }
  }

  peer = try @due.find_where(due => due != :nothing)
  wants_reply = replace(edit @due[peer], :nothing) == :question
  stamp = @journal.tick()
  own = @journal.owner
  Message {
    from: own,
    to: peer,
    acknowledgment: Acknowledgment { stamp, counts: @journal.held.map(reports => reports.size) },
    reports: @journal.held[own][@delivered_count(peer)..].first_items(max_reports_per_message),
    wants_reply,
  }
}

// The peer has acknowledged the report with a higher stamp, and nothing that it had filed by then
// can still arrive ahead of the report.
pub spec fn Node.is_cleared_by(self, peer: Int, report: Report) -> Bool {
  latest = @latest[peer]
  latest.stamp > report.stamp
    and latest.counts[report.author] > report.number
    and (latest.counts[peer] <= @journal.held[peer].size
      or @journal.released[peer] < @journal.held[peer].size)
}

pub spec fn Node.waits_for(self, peer: Int, report: Report) -> Bool {
  peer != @journal.owner and not @is_cleared_by(peer, report)
}

pub spec fn Node.may_release(self, report: Report) -> Bool {
  every peer in 0..@latest.size { not @waits_for(peer, report) }
}

// Releases the next report in line, unless a peer is holding it up.
pub fn Node.release_next(edit self) -> Report? {
  claim @latest == old @latest and @journal.owner == old @journal.owner
  claim @journal.held == old @journal.held and @journal.clock == old @journal.clock
  claim if result is some(report) {
    (old @journal).is_earliest_among(@latest.size, report)
      and (old self).may_release(report)
      and @journal.log == old @journal.log + [report]
      and @journal.released
        == (old @journal.released).with_item_at(report.author, report.number + 1)
  } else {
    @journal == old @journal
  }

  // It waits only when it has to.
  claim if (old @journal).next_in_line() is some(next) and (old self).may_release(next) {
    result == next
  }

  report = try @journal.next_in_line()
  for peer in 0..@latest.size {
    if @obstacle(peer, report) is not none { return none }
  }

  @journal.release(report.author)
  report
}

// Returns why this peer holds up the next report in line, or none if it doesn't.
pub fn Node.obstacle(self, peer: NodeId, next: Report) -> Obstacle? {
  claim (result is not none) == @waits_for(peer, next)

  if peer == @journal.owner { return none }
  if not @latest[peer].covers(next) { return :not_acknowledged }

  // What the peer files after its acknowledgment has a higher stamp still. What it filed before
  // may be earlier than `next`, unless it follows a report that's already waiting in line here.
  if @is_missing_reports_of(peer) and @journal.first_unreleased(peer) is none {
    return :reports_on_their_way
  }

  none
}

// Returns how many of this node's reports the peer is known to hold. It holds all that were
// released, even if a crash has wiped out its acknowledgment.
fn Node.delivered_count(self, peer: NodeId) -> Size {
  max(@latest[peer].counts[@journal.owner], @journal.released[@journal.owner])
}

fn Node.is_missing_reports_of(self, peer: NodeId) -> Bool {
  @journal.held[peer].size < @latest[peer].counts[peer]
}

fn Node.update(edit self, peer: NodeId) {
  if peer != @journal.owner and @due[peer] == :nothing { @due[peer] = :update }
}

fn Node.update_everyone(edit self) {
  for peer in 0..@due.size { @update(peer) }
}
