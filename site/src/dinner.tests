import ./roles { Role }
import ./sample { adult, child }

// Serves dinner to these guests, and returns the family as it is afterward.
fn dine(guests: List<Guest>) -> Family {
  var family = Family()
  for guest in guests.sorted_by(guest => guest.person.id) {
    id = family.add(guest.person)
    if guest.person.role is some(role) { family.grant(id, role) }
  }

  _ = Dinner(1964, guests).leave_mark(edit family)
  family
}

test "a child remembers the tokens that each turn won, even if that's none" {
  tom = Guest { ..child(0, "Tom", :joker), job: :piano }
  family = dine([tom, adult(1, "Gran"), adult(2, "Ray", role: :joker)])

  // Gran gives the piano two tokens and Ray's joke one. Ray has only the piano to listen to.
  expect family.people[0].attempts.map(it => (it.role, it.tokens))
    == [(:joker, 0), (:entertainer, 5)]
  expect family.people[2].attempts.is_empty()
}

test "the eighteenth token wins a role" {
  gran = adult(1, "Gran")
  expect dine([child(0, "Ida", :dreamer, won: 14), gran]).people[0].role is none
  expect dine([child(0, "Ida", :dreamer, won: 15), gran]).people[0].role == Role.dreamer
}

test "no number of tokens wins a role that's taken" {
  ray = Guest { ..adult(2, "Ray", role: :joker), job: :basting }
  family = dine([child(0, "Tom", :joker, won: 50), adult(1, "Gran"), ray])
  expect family.people[0].tokens_for(:joker) == 53
  expect family.people.map(person => person.role) == [none, none, Role.joker]
}

test "a role has to be the child's own choice, and to win something on the night" {
  ida = child(0, "Ida", :entertainer, won: 50)
  expect dine([Guest { ..ida, intent: :rebel, job: :piano }, adult(1, "Gran")]).people[0].role
    is none
  expect dine([ida, Guest { ..adult(1, "Gran"), job: :dishes }]).people[0].role is none
}

test "of two children who earn a role on one night, the first to do so keeps it" {
  family =
    dine([child(0, "Tom", :rebel, won: 17), adult(2, "Gran"), child(1, "Ida", :rebel, won: 17)])
  expect family.people.map(person => person.role) == [Role.rebel, none, none]
}
