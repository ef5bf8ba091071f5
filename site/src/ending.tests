import test_tabs { css }
import ./chronicle { Chronicle }
import ./plan { Plan }
import ./roles { Job }
import ./sample { adult, child }
import ./visits { open_game }

test "the tally tells those who missed out from those who still have time" {
  placed = adult(0, "Gus", role: :joker).person
  missed = Person { ..child(1, "Ida", :joker).person, born: last_year - 18 }
  young = Person { ..missed, born: last_year - 16 }
  expect tally([placed, missed])
    == "Of the 2 children who were raised at this table, 1 grew into a role."
  expect tally([placed, missed, young]).ends_with("1 grew into a role. Another still has time.")
  expect tally([placed, young, young]).ends_with("Another 2 still have time.")
}

// Hugo always means to try the dreamer, whose course is the pudding.
test "a child who washed up instead of ever taking a turn was still raised here" with test_tabs {
  var plan = Plan {}
  plan.assign(5, :dishes)
  tab = open_game(List.filled(36, plan))
  expect tab.has_text(css(".bulletin"), "Of the 9 children")
  tab.click("Hugo, who grew up in the audience")
  expect tab.texts(css(".life h3")) == ["Hugo, who grew up in the audience"]
}

// Who a person was to the family, going only by the dinners' records.
fn true_title(history: Chronicle, person: Person) -> Text {
  guests = history.evenings.flat_map(evening => copy evening.dinner.guests)
  ages = guests.filter(guest => guest.person.id == person.id).map(guest => guest.age)
  was_wed = history.evenings.any(evening => {
    evening.news.any(item => item is :wedding(id, _) and id == person.id)
  })

  shy = if person.is_shy { "shy " } else { "" }
  match person.role {
    some(role) if ages[0] < 18 => "How {shy}{person.name} became the family's {role.name}"
    some(role) => "{person.name}, the family's {role.name}"
    none if was_wed => "{person.name}, who married in"
    none if ages.any(age => age >= 18) => "{person.name}, who grew up in the audience"
    none => "{person.name}, who's still finding a place"
  }
}

// With the same chore every year, the eldest child can miss every turn.
test "each title is true, and the last page has all who dined here as children" with test_tabs {
  (seed, job) = (u32(each(0..4)), each(Job.piano, :basting, :custard, :dishes))
  var plan = Plan {}
  plan.assign(5, job)
  plans = List.filled(36, plan)
  history = Chronicle(seed, plans)
  people = history.family.people
  expect people.map(person => life.title(person, history.last_age(person)))
    == people.map(person => true_title(history, person))

  children = people.filter(person => {
    history.evenings.any(evening => {
      evening.dinner.guests.any(guest => guest.person.id == person.id and guest.age < 18)
    })
  })

  tab = open_game(plans, seed: seed)
  expect tab.texts(css(".lives li")) == children.map(person => true_title(history, person))
  expect tab.has_text(css(".bulletin"), "Of the {children.size} children")
}
