import ./bulletin
import ./marlowes { gus, quiz_years }
import ./sample { played }

test "a whole game keeps the table within bounds, and the names apart" {
  chronicle = played(each(:carelessly, :with_mentors), u32(each(0..40)))
  expect chronicle.evenings.map(evening => evening.dinner.year) == List.filled_by(36, i => 1964 + i)
  expect chronicle.evenings.all(evening => 4 <= evening.dinner.guests.size <= years.most_seats)

  people = chronicle.family.people
  expect Set.of(people.map(person => person.name)).size == people.size
}

test "what a child remembers is what the adults gave" {
  chronicle = played(:carelessly, u32(each(0..10)))
  for person in chronicle.family.people {
    for evening in chronicle.evenings {
      dinner = evening.dinner
      given = match dinner.seat_of(person.id) {
        some(seat) if 3 <= dinner.year - person.born < 18 => dinner.tokens_won(seat)
        else => 0
      }

      expect person.attempts.filter(it => it.year == dinner.year).sum(it => it.tokens) == given
    }
  }
}

test "every wedding opens a new role, and nobody comes back from a parting" {
  chronicle = played(:carelessly, u32(each(0..10)))
  var gone = Set<Size>(), known = Family().roles
  for evening in chronicle.evenings {
    for item in evening.news {
      if item is :parting(id, _) { gone.add(id) }
      if item is :wedding(_, role) {
        expect not known.has(role)
        expect evening.dinner.guests.all(guest => guest.person.role != role)
        known.push(role)
      }
    }

    expect evening.dinner.guests.all(guest => not gone.has(guest.person.id))
  }

  expect known == chronicle.family.roles and known.size > 7 and not gone.is_empty()
}

test "there's no dinner after the last exposure" {
  expect Chronicle(1, List.filled(40, Plan {})).evenings.size == 36
}

test "coasting stops at the first year with a triumph or with news, and can be replayed" {
  seed = u32(each(0..20))
  var chronicle = Chronicle(seed), plans = List<Plan>()
  while not chronicle.is_finished() {
    var year_by_year = copy chronicle
    served = chronicle.coast(Plan {})
    for at, plan in served {
      year_by_year.serve(plan)
      has_triumph = year_by_year.evenings.last()?.triumphs.is_empty() == false

      // News is whatever the player would have been told before the next dinner.
      has_news = not bulletin.items(year_by_year).is_empty()
      expect (has_triumph or has_news or year_by_year.is_finished()) == (at == served.size - 1)
    }

    plans.append(served)
  }

  expect Chronicle(seed, plans) == chronicle
}

test "coasting keeps a pair from year to year, and stops at a handing down" {
  var chronicle = Chronicle(1), plan = quiz_years(1)[0]
  while chronicle.family.holder(:scholar)?.name == "Walt" {
    plan = chronicle.coast(plan).last() else panic("the role is never handed down")
  }

  expect chronicle.year() == 1969 and chronicle.family.holder(:scholar)?.name == "Hugo"
}

// A slow reading of the rule, from the dinners' own records and not from what the child remembers.
fn model_appeal(before: [Evening], child: Person, role: Role) -> Int {
  var won = List<Int>()
  for evening in before {
    dinner = evening.dinner
    for at, turn in dinner.turns {
      if dinner.guests[turn.seat].person.id == child.id and turn.role == role {
        won.push(dinner.gifts.count(gift => gift.turn == at))
      }
    }
  }

  leaning = child.leanings.get(role) else panic("a child is born with a leaning for every role")
  leaning + won[max(0, won.size - 3)..].sum(tokens => 2 * tokens - 3)
}

test "in whole games, each child tries what leanings and earlier tokens make most appealing" {
  chronicle = played(each(:carelessly, :with_mentors), u32(each(0..6)))
  var known = Family().roles
  for past, evening in chronicle.evenings {
    for item in evening.news {
      if item is :wedding(_, role) { known.push(role) }
    }

    for guest in evening.dinner.guests {
      if not (3 <= guest.age < 18) { continue }
      inborn = chronicle.family.people[guest.person.id]
      expect guest.intent
        == known.max_by(role => model_appeal(chronicle.evenings[..past], inborn, role))
    }
  }
}

test "a person's last age is their age now, or at the last dinner that they came to" {
  expect Chronicle(1).last_age(Chronicle(1).family.people[gus]) == 7

  chronicle = played(:carelessly, u32(each(0..3)))
  var ages = Map<Size, Int>()
  for evening in chronicle.evenings {
    for guest in evening.dinner.guests { ages[guest.person.id] = guest.age }
  }

  expect chronicle.family.people.all(person => chronicle.last_age(person) == ages.get(person.id))
}
