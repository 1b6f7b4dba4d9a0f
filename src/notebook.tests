type Second = Int where 0 <= it <= 3
type Step = report | amend(Second) | get_original(Second) | file

test "notes come out in the order made, skipping those that must still wait" (steps: List<Step>) {
  // The model is a plain list, which is searched each time.
  var notebook = Notebook(), model = List<Content>(), held = Set<Reference>()
  for index, step in steps + steps {
    match step {
      :report => {
        content = Content.original(0s, "{index}")
        notebook.keep(content, lacks: none)
        model.push(content)
      }
      :amend(second) => {
        target = Reference { author: 0, made_at: second * 1s }
        content = Content.amendment(3s, target, "{index}")
        notebook.keep(content, lacks: if held.has(target) { none } else { target })
        model.push(content)
      }
      :get_original(second) => {
        content = Content.original(second * 1s, "foul")
        notebook.unblock_corrections_of(Report {
          author: 0,
          number: held.size,
          stamp: index,
          content: Frozen.of(content),
        })

        held.add(Reference { author: 0, made_at: second * 1s })
      }
      :file => {
        first = model.find_where(note => note.target().map(target => held.has(target)) else true)
        expect notebook.take_next() == first.map(at => model.remove(at))
      }
    }

    expect notebook.in_order_made() == model
  }
}
