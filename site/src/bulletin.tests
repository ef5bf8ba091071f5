import ./plan { Plan }

test "the news tells a death from a move, and names the role that's left free" {
  var chronicle = Chronicle(u32(each(0..10))), partings = 0
  while not chronicle.is_finished() {
    before = chronicle.family.here()
    chronicle.serve(Plan {})
    told = items(chronicle)
    gone = before.map(it => copy chronicle.family.people[it.id]).filter(it => not it.is_here())
    for person in gone {
      text = if person.parting == :died {
        "{person.name} has died, aged {chronicle.year() - person.born}."
      } else {
        "{person.name} has moved far away."
      }

      expect told.has(Item { text, opened: person.role })
    }

    expect told.count(it => it.text.contains(" died") or it.text.contains(" moved")) == gone.size
    partings += gone.size
  }

  expect partings > 0
}
