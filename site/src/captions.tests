import ./chronicle { Chronicle }
import ./marlowes {
  alfie, beside_alfie, gus, hugo, mabel, piano_years, priya, quiz_years, sadie, umar, walt,
}
import ./plan { Plan }
import ./sample { played }

fn story_of(id: Id, plans: [Plan]) -> List<Text> {
  chronicle = Chronicle(1, plans)
  memory = Memory(chronicle, id)
  chronicle.evenings.map(evening => caption(memory, evening.dinner.year)?.text else "")
}

test "the captions trace how a shy child became the entertainer" {
  var plan = Plan {}
  plan.assign(gus, :piano)
  story = story_of(gus, List.filled(5, plan))
  expect story[0].starts_with("Handed a job, shy Gus played the piano.")
  expect story[1].starts_with(
    "It had started as a job, but now Gus's heart was in it. He offered to play any tune"
  )
  expect story[2].starts_with("Flushed with success, shy Gus got the whole chorus")
  expect story[3]
    == "Gus played the piano. Priya, Umar, Cleo and 3 others applauded. It began the same way in 1964, with a shy child of 7. Now Gus was the family's entertainer."
  expect story[4].starts_with("Gus, the family's entertainer, offered to play any tune")
}

test "a crowning tells the first deed if that was a different one" {
  expect story_of(sadie, List.filled(5, Plan {}))[1968 - 1964].ends_with(
    "It began in 1964, when a child of 4 put on a puppet show with two socks. Now Sadie was the family's entertainer."
  )
}

test "a caption says who was in the way, and what was given up" {
  expect story_of(hugo, [Plan {}, Plan {}]) == [
    "At 10, Hugo introduced an invisible friend. But that was Alfie's territory.",
    "Daydreaming had fallen flat, so Hugo spelled “minestrone” without being asked. But that was Walt's territory.",
  ]
}

test "a caption doesn't tell of the years that came after its dinner" {
  expect story_of(hugo, List.filled(6, Plan {}))[1969 - 1964]
    == "Being helpful had fallen flat, so Hugo wore something held together with safety pins. Mabel and Walt rose to the bait."
}

test "a grown-up's turn can get no more than a glance too" {
  expect story_of(mabel, piano_years(4))[0].starts_with(
    "Mabel, the family's helper, fixed the wobbly table leg between mouthfuls. It got no more than a glance."
  )
}

test "a try that won nothing fell flat, and one that won a token barely caught on" {
  expect story_of(gus, List.filled(11, Plan {}))[1973 - 1964..] == [
    "Keeping the peace had fallen flat, so shy Gus knew exactly why the postman had been moved. Only Hugo leaned in.",
    "Gossip had barely caught on, so shy Gus conducted an interview with the salt cellar. But that was Umar's territory.",
  ]
}

test "the uncle's caption has the piano only if he wasn't washing up" {
  var plan = Plan { seating: [umar, gus, priya, alfie, mabel, walt, hugo, sadie] }
  plan.assign(gus, :piano)
  expect story_of(umar, [plan])[0].ends_with("Umar applauded when Gus played the piano.")
  expect story_of(gus, [plan])[0].contains("Umar")

  plan.assign(umar, :dishes)
  expect not story_of(umar, [plan])[0].contains("piano")
  expect story_of(umar, [plan])[0]
    .ends_with("Umar spent the pudding course in the kitchen, washing up.")
  expect not story_of(gus, [plan])[0].contains("Umar")
}

test "a mentor who isn't beside the pupil changes nobody's caption" {
  var plan = Plan {}
  plan.pair(hugo, alfie)
  id = each(0..8)
  expect story_of(id, [plan]) == story_of(id, [Plan {}])
}

test "both captions tell of each lesson, and of the handing down" {
  (pupil, mentor) = (story_of(hugo, quiz_years(6)), story_of(walt, quiz_years(6)))
  expect pupil[0].ends_with(
    "Hugo had his first lesson as the scholar during the soup, while Walt whispered the cues."
  )
  expect pupil[1].ends_with(
    "Walt nodded along during the soup, for Hugo's second lesson as the scholar."
  )
  expect pupil[4].starts_with("Hugo had his fifth lesson")
  expect pupil[4].ends_with("Now Hugo was the family's scholar, as Walt had been.")

  expect mentor[0].ends_with(
    "Walt gave Hugo his first lesson as the scholar, and whispered the cues."
  )
  expect mentor[1].ends_with(
    "Coaching Hugo through his second lesson as the scholar, Walt nodded along."
  )
  expect mentor.map(text => text.contains("Walt handed the scholar's crown to Hugo."))
    == [false, false, false, false, true, false]
  expect not pupil[5].contains("lesson") and not mentor[5].contains("lesson")
}

test "neither caption tells of a lesson that a chore stopped" {
  var plans = quiz_years(3)
  plans[1].assign(walt, :basting)
  story = story_of(each(hugo, walt), plans)
  expect not story[1].contains("lesson") and story[2].contains("second lesson")
}

test "a role that was freed by the mentor's death isn't handed down" {
  expect story_of(hugo, List.filled(5, Plan { ..beside_alfie(), teller: hugo }))[4]
    .ends_with("Now Hugo was the family's dreamer.")
}

test "later years never change a caption" {
  seed = u32(each(0..4))
  finished = Chronicle(seed, piano_years(36))
  var chronicle = Chronicle(seed)
  for plan in piano_years(36) {
    year = chronicle.year()
    chronicle.serve(plan)
    if year % 5 != 0 { continue }
    for person in chronicle.family.people {
      expect caption(Memory(chronicle, person.id), year)
        == caption(Memory(finished, person.id), year)
    }
  }
}

test "a photograph has all the captions with news, the most notable first, or else two others" {
  chronicle = played(:carelessly, u32(each(0..4)))
  memories = chronicle.family.people.map(person => Memory(chronicle, person.id))
  for year in 1964..=1999 {
    all = memories.filter_map(memory => caption(memory, year))
    news = [Note.triumph, :turning_point, :arrival, :effort].flat_map(
      note => all.filter(it => it.note == note)
    )
    expect notable(memories, year)
      == if news.is_empty() { [all[all.size - 1], all[all.size - 2]] } else { news }
  }
}

test "an unnoticed turn isn't said to have turned heads, silenced the room or made peace" {
  var walt_washes_up = Plan {}
  walt_washes_up.assign(walt, :dishes)
  (seed, plans, name, deed, response) = each(
    (1, List.filled(1, walt_washes_up), "Alfie", "snow", "look at"),
    (20, List.filled(6, Plan {}), "Lena", "potatoes", "silenced"),
    (4, List.filled(1, Plan {}), "Kofi", "grown-ups", "shake hands"),
  )

  chronicle = Chronicle(u32(seed), plans)
  person = chronicle.family.people.first_where(it => it.name == name) else panic("they're family")
  text = caption(Memory(chronicle, person.id), chronicle.year() - 1)?.text else ""
  expect text.contains(deed) and text.contains(". Nobody looked up.")
  expect not text.contains(response)
}
