import ./plan { Plan }
import ./roles { Course }

const uncle = 4
const youngest = 7

// The courses of which someone saw anything at the table.
fn courses_seen(memory: Memory, year: Int) -> List<Course> {
  Course.all.filter(course => {
    memory.moments.any(it => it.year == year and it.course == course and it.place == :table)
  })
}

test "someone in the kitchen misses a course, and a small child misses the story" {
  var plan = Plan { teller: 0 }
  plan.assign(uncle, :custard)
  plan.assign(6, :piano)
  chronicle = Chronicle(1, [plan])
  expect courses_seen(Memory(chronicle, 0), 1964) == [:soup, :roast, :pudding, :story]
  expect courses_seen(Memory(chronicle, uncle), 1964) == [:soup, :pudding, :story]
  expect courses_seen(Memory(chronicle, youngest), 1964) == [:soup, :roast, :pudding]

  // Nobody at the table sees what goes on in the kitchen.
  expect Memory(chronicle, uncle).moments.any(it => it.what == :chore(:custard))
  expect Memory(chronicle, 0).moments.all(it => it.place == :table)
}

test "someone who stays at the table sees every turn" {
  chronicle = Chronicle(1, [Plan { teller: uncle }])
  deeds = Memory(chronicle, 0).moments.filter(it => it.what is :deed(_))
  expect deeds.map(it => it.who.id).sorted() == [0, 1, 2, 3, 4, 4, 5, 6, 7]
}

test "a newcomer remembers nothing from before the wedding" {
  chronicle = Chronicle(1, List.filled(4, Plan {}))
  aunt = Memory(chronicle, 8)
  expect Set.of(aunt.moments.map(it => it.year)) == Set.of([1966, 1967])
  expect aunt.moments[0].what == :welcome
}
