import ./chronicle { Chronicle }
import ./marlowes { hugo, umar }
import ./plan { Plan }
import ./sample { played }

test "couples move together, no child is left behind, and only a single adult marries" {
  chronicle = played(each(:carelessly, :with_mentors), u32(each(0..40)))
  people = chronicle.family.people
  for evening in chronicle.evenings {
    dinner = evening.dinner
    for guest in dinner.guests {
      expect guest.age >= 18 or guest.person.parents.all(id => dinner.seat_of(id) is not none)
    }

    for item in evening.news {
      if item is :parting(id, :moved_away) and people[id].partner is some(partner) {
        expect dinner.seat_of(partner) is none
      }

      if item is :wedding(id, _) {
        spouse = people[people[id].partner else panic("a wedding takes two")]
        expect spouse.partner == id and dinner.seat_of(spouse.id) is not none
        expect spouse.age_in(dinner.year) >= 21 and people[id].age_in(dinner.year) >= 18
      }
    }
  }

  expect chronicle.evenings.sum(evening => evening.news.count(it => it is :wedding(_, _))) <= 5
}

test "someone who grew up without a role is likelier to move away" {
  var has_had_the_chance = false
  for evening_count in 0..36 {
    chronicle = Chronicle(1, List.filled(evening_count, Plan {}))
    (family, year) = (chronicle.family, chronicle.year())
    for person in family.here() {
      with_role = chance_of_moving(family, Person { ..person, role: :joker }, year)
      without = chance_of_moving(family, Person { ..person, role: none }, year)
      expect without > with_role or without == 0 and with_role == 0
      if without > 0 { has_had_the_chance = true }
    }
  }

  expect has_had_the_chance
}

test "a mentor who has handed a role down is as likely to move as anyone without one" {
  // Umar is 55 in 1990, and the family can spare him.
  var family = Chronicle(1, List.filled(26, Plan {})).family
  without = chance_of_moving(family, Person { ..family.people[umar], role: none }, 1990)
  expect chance_of_moving(family, family.people[umar], 1990) < without
  expect family.hand_down(:joker, umar, hugo)
  expect chance_of_moving(family, family.people[umar], 1990) == without
}
