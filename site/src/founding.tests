import ./marlowes { hugo, umar }

test "a new family has five adults in roles, three children and two roles to spare" (seed: u32) {
  var rng = random.new(seed)
  family = found(edit rng)
  expect family.people.map(person => person.age_in(first_year)) == [66, 72, 35, 37, 29, 10, 7, 4]
  expect family.people.map(person => person.role is not none)
    == [true, true, true, true, true, false, false, false]
  expect family.roles.count(role => family.has_room_for(role)) == 2
  expect family.has_room_for(:entertainer) and family.people[6].is_shy
  expect Set.of(family.people.map(person => person.name)).size == 8
}

test "a role is refused until its holder has gone, and a marriage opens a new one" {
  var rng = random.new(1)
  var family = found(edit rng)
  expect not family.grant(hugo, :joker)
  expect not family.grant(hugo, :magician)

  aunt = family.marry(umar, stranger(edit rng, family, :female, 1940), :magician)
  expect family.has_room_for(:magician) and family.people[aunt].soft_spot == :magician

  family.part_with(umar, :moved_away)
  expect family.grant(hugo, :joker)
  expect family.holder(:joker)?.id == hugo
}
