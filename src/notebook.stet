// What an official keeps until it can be filed. It isn't on the device, so no crash touches it.
import ./report { Content, Reference, Report }

// A note's place in the order that they were made.
type Serial = Int

// Each note is in `ready` or in `waiting`, so that filing one never has to search past the others.
pub type Notebook {
  pub readonly notes: Map<Serial, Content> = Map(),
  ready: Heap<Serial> = Heap(),
  waiting: Map<Reference, List<Serial>> = Map(),  // By the original that the device lacks.
  next_serial: Serial = 0,
}

pub fn Notebook.new() -> Notebook { Notebook {} }

fn is_older(a: Serial, b: Serial) -> Bool { a < b }

// `lacks` is the original that the device has to get first, if there is one.
pub fn Notebook.keep(edit self, content: Content, lacks: Reference?) {
  @notes[@next_serial] = content
  if lacks is some(original) {
    @waiting.get_or_insert(original, []).push(@next_serial)
  } else {
    @ready.push(@next_serial, is_older)
  }

  @next_serial += 1
}

// Call this with each report that's new on the device's disk, so that its corrections stop waiting.
pub fn Notebook.unblock_corrections_of(edit self, report: Report) {
  reference = report.reference() else return
  serials = @waiting.swap_remove(reference) else return
  for serial in serials { @ready.push(serial, is_older) }
}

// Removes the oldest note that isn't waiting for an original.
pub fn Notebook.take_next(edit self) -> Content? {
  serial = try @ready.pop(is_older)
  @notes.swap_remove(serial) else panic("each note is ready once")
}

pub fn Notebook.in_order_made(self) -> List<Content> {
  @notes.keys().sorted().map(serial => @notes[serial])
}
