// Reads every child's card at every dinner of whole games, and checks it against the dinners'
// records.
import test_tabs { css }
import ./chronicle { Evening }
import ./family { Id }
import ./sample { plans_of, played }
import ./visits { open_game }

with test_tabs

fn is_lesson(evening: Evening, pupil: Id, mentor: Id) -> Bool {
  dinner = evening.dinner
  dinner.turns.any(turn => {
    turn.seat == dinner.seat_of(pupil)
      and turn.coached_by is some(seat)
      and seat == dinner.seat_of(mentor)
  })
}

fn is_child_at(evening: Evening, id: Id) -> Bool {
  evening.dinner.guests.any(guest => guest.person.id == id and guest.age < 18)
}

test "a card warns just when a lesson at each dinner left wouldn't make five, and no bar overruns" {
  set_time_limit(3m)

  // In each of these, one pair is a dinner short by the pupil's age, and one by the end of the
  // film.
  seed = u32(each(7, 19))
  history = played(:with_mentors, seed)
  (evenings, plans) = (history.evenings, plans_of(history))
  var chances = Set<Int>(), totals = Set<Int>()
  for at, evening in evenings {
    tab = open_game(plans[..at], seed: seed, next: plans[at])
    for guest in evening.dinner.guests.filter(it => it.is_child()) {
      (id, card) = (guest.person.id, ".child[data-name={guest.person.name}]")
      most = guest.mentor.map(mentor => {
        evenings[..at].count(it => is_lesson(it, id, mentor))
          + evenings[at..].count(it => is_child_at(it, id))
      })

      if most is some(count) { chances.add(count) }
      expect tab.has_text(css(card), "There aren't enough dinners left for five lessons.")
        == (most is some(count) and count < 5)

      for bar in tab.texts(css("{card} .progress")) {
        (name, reading) = bar.cut(' ')
        won = guest.person.attempts.filter(it => it.role.label == name).sum(it => it.tokens)
        totals.add(won)
        expect reading == if won > 18 { "Enough ({won})" } else { "{won} of 18" }
      }
    }

    tab.close()
  }

  // Each game comes to both sides of both limits.
  expect chances.has(4) and chances.has(5) and totals.has(18) and totals.has(19)
}
