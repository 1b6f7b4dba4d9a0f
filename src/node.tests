import ./helpers { original, text_of }

fn Node.drain(edit self) -> List<Message> {
  var messages = List<Message>()
  while @next_message() is some(message) { messages.push(message) }
  messages
}

// Sends all that's due, and loses every message but the one for this peer.
fn Node.message_for(edit self, peer: NodeId) -> Message {
  messages = @drain()
  messages.first_where(message => message.to == peer) else panic("no message is due")
}

fn Node.release_all(edit self) -> List<Text> {
  var texts = List<Text>()
  while @release_next() is some(report) { texts.push(text_of(report)) }
  texts
}

test "a device with no peers releases at once" {
  var ann = Node(Journal(0, 1))
  ann.file(original("foul"))
  expect ann.release_all() == ["foul"] and ann.drain() == []
}

test "a report waits for every other device's acknowledgment" {
  var ann = Node(Journal(0, 3)), bob = Node(Journal(1, 3)), cy = Node(Journal(2, 3))
  report = ann.file(original("foul"))
  sent = ann.drain()
  bob.receive(sent[0])
  cy.receive(sent[1])

  ann.receive(bob.message_for(0))
  expect ann.release_all() == []
  expect ann.obstacle(1, report) == none and ann.obstacle(2, report) == :not_acknowledged

  ann.receive(cy.message_for(0))
  expect ann.release_all() == ["foul"]
}

test "a higher stamp from a device that hasn't got the report isn't an acknowledgment" {
  var ann = Node(Journal(0, 2)), bob = Node(Journal(1, 2))
  report = ann.file(original("foul"))
  bob.file(original("goal"))
  ann.receive(bob.message_for(0))
  expect ann.latest[1].stamp > report.stamp and ann.release_all() == []
}

test "equal stamps are released in order of name on both devices" {
  var ann = Node(Journal(0, 2)), bob = Node(Journal(1, 2))
  expect bob.file(original("bob's")).stamp == ann.file(original("ann's")).stamp
  ann.receive(bob.message_for(0))
  bob.receive(ann.message_for(1))
  ann.receive(bob.message_for(0))
  expect ann.release_all() == ["ann's", "bob's"] and bob.release_all() == ["ann's", "bob's"]
}

test "an acknowledged report waits for earlier ones that didn't fit in a message" {
  var ann = Node(Journal(0, 2)), bob = Node(Journal(1, 2))
  for _ in 0..40 { bob.file(original("early")) }
  first_batch = bob.message_for(0)
  ann.receive(first_batch)
  late = ann.file(original("late"))
  bob.receive(ann.message_for(1))

  rest = bob.message_for(0)
  ann.receive(Message { ..rest, reports: [] })
  expect ann.release_all().size == 32 and ann.obstacle(1, late) == :reports_on_their_way

  ann.receive(rest)
  expect ann.release_all() == List<Text>.filled(8, "early") + ["late"]
}

test "a long backlog is fetched 32 reports at a time, without waiting for a resend" {
  var ann = Node(Journal(0, 2)), bob = Node(Journal(1, 2))
  for _ in 0..70 { bob.file(original("foul")) }
  for size in [32, 32, 6] {
    batch = bob.message_for(0)
    expect batch.reports.size == size
    ann.receive(batch)
    bob.receive(ann.message_for(1))
  }

  expect bob.drain() == [] and bob.release_all().size == 70
}

test "a repeated or overtaken message changes nothing, and isn't answered" {
  var ann = Node(Journal(0, 2)), bob = Node(Journal(1, 2))
  ann.file(original("foul"))
  older = ann.message_for(1)
  ann.file(original("goal"))
  newer = ann.message_for(1)
  bob.receive(newer)
  _ = bob.drain()

  for message in [newer, older] { bob.receive(message) }
  expect bob.release_all() == ["foul", "goal"] and bob.drain() == []
}

test "a lost report is sent again, and so is a lost acknowledgment" {
  var ann = Node(Journal(0, 2)), bob = Node(Journal(1, 2))
  ann.file(original("foul"))
  _ = ann.drain()

  ann.resend()
  bob.receive(ann.message_for(1))
  _ = bob.drain()

  ann.resend()
  bob.receive(ann.message_for(1))
  ann.receive(bob.message_for(0))
  expect ann.release_all() == ["foul"] and bob.release_all() == ["foul"]

  ann.resend()
  expect ann.drain() == []
}

test "only the silent device is asked again, for as long as it takes" {
  var ann = Node(Journal(0, 3)), bob = Node(Journal(1, 3))
  ann.file(original("foul"))
  bob.receive(ann.message_for(1))
  ann.receive(bob.message_for(0))

  for _ in 0..1000 {
    ann.resend()
    expect ann.drain().map(message => message.to) == [2] and ann.release_all() == []
  }
}

test "a restarted device releases nothing twice, and reuses no stamp" {
  var ann = Node(Journal(0, 2)), bob = Node(Journal(1, 2))
  ann.file(original("foul"))
  old_message = ann.message_for(1)
  bob.receive(old_message)
  old_reply = bob.message_for(0)
  ann.receive(old_reply)
  expect ann.release_all() == ["foul"] and bob.release_all() == ["foul"]

  ann = Node(ann.journal)
  bob = Node(bob.journal)
  bob.receive(old_message)
  expect bob.release_all() == []

  goal = ann.file(original("goal"))
  expect goal.stamp > old_reply.acknowledgment.stamp and ann.message_for(1).reports == [goal]
}

test "a restarted device asks again for the acknowledgments that it forgot" {
  var ann = Node(Journal(0, 2)), bob = Node(Journal(1, 2))
  ann.file(original("foul"))
  bob.receive(ann.message_for(1))

  bob = Node(bob.journal)
  expect bob.release_all() == []
  bob.resend()
  ann.receive(bob.message_for(0))
  bob.receive(ann.message_for(1))
  expect ann.release_all() == ["foul"] and bob.release_all() == ["foul"]
}
