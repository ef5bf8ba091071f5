import ./marlowes { alfie, cleo, gus, hugo, mabel, priya, sadie, umar, walt }
import ./plan { Plan }
import ./roles { Course }

// The courses of which someone saw anything at the table.
fn courses_seen(memory: Memory, year: Int) -> List<Course> {
  Course.all.filter(course => {
    memory.moments.any(it => it.year == year and it.course == course and it.place == :table)
  })
}

test "someone in the kitchen misses a course, and a small child misses the story" {
  var plan = Plan { teller: priya }
  plan.assign(umar, :custard)
  plan.assign(gus, :piano)
  chronicle = Chronicle(1, [plan])
  expect courses_seen(Memory(chronicle, priya), 1964) == [:soup, :roast, :pudding, :story]
  expect courses_seen(Memory(chronicle, umar), 1964) == [:soup, :pudding, :story]
  expect courses_seen(Memory(chronicle, sadie), 1964) == [:soup, :roast, :pudding]

  // Nobody at the table sees what goes on in the kitchen.
  expect Memory(chronicle, umar).moments.any(it => it.what == :chore(:custard))
  expect Memory(chronicle, priya).moments.all(it => it.place == :table)
}

test "someone who stays at the table sees every turn" {
  chronicle = Chronicle(1, [Plan { teller: umar }])
  deeds = Memory(chronicle, priya).moments.filter(it => it.what is :deed(_))
  expect deeds.map(it => it.who.id).sorted()
    == [priya, alfie, mabel, walt, umar, umar, hugo, gus, sadie]
}

test "a newcomer remembers nothing from before the wedding" {
  chronicle = Chronicle(1, List.filled(4, Plan {}))
  aunt = Memory(chronicle, cleo)
  expect Set.of(aunt.moments.map(it => it.year)) == Set.of([1966, 1967])
  expect aunt.moments[0].what == :welcome
}
