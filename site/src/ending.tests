import test_tabs { css }
import ./chronicle { Chronicle }
import ./marlowes { beside_alfie, hugo, quiz_years }
import ./plan { Plan }
import ./roles { Job, Role }
import ./sample { adult, child, plans_of, played }
import ./visits { open_game }

test "the tally tells those who missed out from those who still have time" {
  placed = adult(0, "Gus", role: :joker).person
  missed = Person { ..child(1, "Ida", :joker).person, born: last_year - each(17, 18) }
  young = Person { ..missed, born: last_year - 16 }
  expect tally([placed, missed])
    == "Of the 2 children who were raised at this table, 1 grew into a role."
  expect tally([placed, missed, young]).ends_with("1 grew into a role. Another still has time.")
  expect tally([placed, young, young]).ends_with("Another 2 still have time.")
}

test "a child of 17 has time until the last dinner is served, and then has none" with test_tabs {
  tab = open_game(List.filled(35, Plan {}), seed: 47)
  expect tab.has_text(css(".child[data-name=Cal]"), "Age 17, with one last chance")
  tab.click("Album")
  tab.type("Follow", "Follow Cal")
  expect tab.texts(css(".life h3")) == ["Cal, who's still finding a place"]

  tab.click("Dinner")
  tab.click("Serve dinner")
  tab.reload()
  expect tab.texts(css(".bulletin"))
    == ["Of the 9 children who were raised at this table, 7 grew into a role."]
  tab.click("Cal, who grew up in the audience")
  expect tab.texts(css(".life h3")) == ["Cal, who grew up in the audience"]
}

test "a child of 16 at the last dinner still has time" with test_tabs {
  tab = open_game(List.filled(36, Plan {}))
  expect tab.texts(css(".bulletin")) == [
    "Of the 9 children who were raised at this table, 5 grew into a role. Another still has time.",
  ]
  expect tab.is_visible("Pearl, who's still finding a place")
}

// Hugo always means to try the dreamer, whose course is the pudding.
test "a child who washed up instead of ever taking a turn was still raised here" with test_tabs {
  var plan = Plan {}
  plan.assign(hugo, :dishes)
  tab = open_game(List.filled(36, plan))
  expect tab.has_text(css(".bulletin"), "Of the 9 children")
  tab.click("Hugo, who grew up in the audience")
  expect tab.texts(css(".life h3")) == ["Hugo, who grew up in the audience"]
}

// Who a person was to the family, going only by the dinners' records.
fn true_title(history: Chronicle, person: Person) -> Text {
  guests = history.evenings.flat_map(evening => copy evening.dinner.guests)
  ages = guests.filter(guest => guest.person.id == person.id).map(guest => guest.age)
  was_wed = history.evenings.any(evening => {
    evening.news.any(item => item is :wedding(id, _) and id == person.id)
  })

  shy = if person.is_shy { "shy " } else { "" }
  match person.role {
    some(role) if ages[0] < 18 => "How {shy}{person.name} became the family's {role.name}"
    some(role) => "{person.name}, the family's {role.name}"
    none if was_wed => "{person.name}, who married in"
    none if ages.any(age => age >= 17) => "{person.name}, who grew up in the audience"
    none => "{person.name}, who's still finding a place"
  }
}

// With the same chore every year, the eldest child, who has Hugo's id, can miss every turn.
test "each title is true, and the last page has all who dined here as children" with test_tabs {
  (seed, job) = (u32(each(0..4)), each(Job.piano, :basting, :custard, :dishes))
  var plan = Plan {}
  plan.assign(hugo, job)
  plans = List.filled(36, plan)
  history = Chronicle(seed, plans)
  people = history.family.people
  expect people.map(person => life.title(person, history))
    == people.map(person => true_title(history, person))

  children = people.filter(person => {
    history.evenings.any(evening => {
      evening.dinner.guests.any(guest => guest.person.id == person.id and guest.age < 18)
    })
  })

  tab = open_game(plans, seed: seed)
  expect tab.texts(css(".lives li")) == children.map(person => true_title(history, person))
  expect tab.has_text(css(".bulletin"), "Of the {children.size} children")
}

// The last two seeds end with a child of 17 who has no role, and the very last with a younger one
// too.
test "only a child who has yet to dine at 17 is said to have time, in any year" with test_tabs {
  seed = u32(each(0, 1, 2, 63, 119))
  var history = Chronicle(seed), waiting = 0
  while not history.is_finished() {
    history.serve(Plan {})
    dined = history.evenings.flat_map(evening => copy evening.dinner.guests)
    waiting = 0
    for person in history.family.people {
      is_done = person.role is not none
        or not person.is_kin()
        or dined.any(guest => guest.person.id == person.id and guest.age >= 17)
      title = life.title(person, history)
      expect (title.ends_with("still finding a place") or title.ends_with("the baby")) != is_done
      if not is_done { waiting += 1 }
    }
  }

  tab = open_game(List.filled(36, Plan {}), seed: seed)
  expect tab.texts(css(".lives li")).count(it => it.ends_with("still finding a place")) == waiting
  expect tab.texts(css(".bulletin"))[0].ends_with(match waiting {
    0 => "grew into a role."
    1 => "Another still has time."
    else => "Another {waiting} still have time."
  })
}

test "the last page lists a role that was handed down, and not one that was freed" with test_tabs {
  var tab = open_game(quiz_years(36))
  expect tab.texts(css(".handed-down li")) == ["1968: Walt handed the scholar's crown to Hugo."]

  tab = open_game(List.filled(36, Plan { ..beside_alfie(), teller: hugo }))
  expect tab.is_visible("How Hugo became the family's dreamer")
  expect not tab.is_visible("Handed down")
}

// Each role that a grown-up sat down with and left the table without, going by the people alone.
fn roles_lost(history: Chronicle) -> List<Text> {
  var lines = List<Text>()
  for at, evening in history.evenings {
    after = history.evenings.get(at + 1)?.dinner.guests.map(it => it.person) else []
    people = (after + history.family.people).filter(it => evening.dinner.seat_of(it.id) is not none)
    for role in Role.all {
      held = evening.dinner.guests.first_where(it => it.person.role == role)?.person else continue
      if held.age_in(evening.dinner.year) < 18 { continue }
      if people.first_where(it => it.id == held.id)?.role == role { continue }
      heir = people.first_where(it => it.role == role) else panic("the role went to somebody")
      lines.push(
        "{evening.dinner.year}: {held.name} handed the {role.name}'s crown to {heir.name}."
      )
    }
  }

  lines
}

test "a mentor who was raised here keeps their title and their place in the tally" with test_tabs {
  seed = u32(each(0, 3))
  history = played(:with_mentors, seed)
  raised = history.family.people.filter(was_raised_here)
  expect raised.any(person => person.handed_down is not none)

  tab = open_game(plans_of(history), seed: seed)
  crowned = raised.filter(person => {
    history.evenings.any(evening => {
      dinner = evening.dinner
      evening.triumphs.any(at => dinner.turns[at].seat == dinner.seat_of(person.id))
    })
  })

  expect tab.texts(css(".lives li")).count(life => life.starts_with("How ")) == crowned.size
  expect tab.has_text(css(".bulletin"), "at this table, {crowned.size} grew into a role.")
  expect tab.texts(css(".handed-down li")) == roles_lost(history)
}
