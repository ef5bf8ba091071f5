// The people of a family, and who holds which role.
import ./choice { Attempt, Leanings }
import ./looks { Gender, Look }
import ./roles { Role }

pub const age_of_first_turn = 3
pub const age_of_adulthood = 18

// A person's id is their position in the family's list, from which nobody is ever removed.
pub type Id = Size

pub type Parting = moved_away | died

pub data Person {
  key id: Id,
  name: Text,
  gender: Gender,
  born: Int,
  look: Look,
  leanings: Leanings,
  is_shy: Bool = false,
  // This is the role that the person most likes to see, as an adult.
  soft_spot: Role,
  parents: List<Id> = [],
  partner: Id? = none,
  attempts: List<Attempt> = [],
  // This has the mentor who gave each of their lessons.
  lessons: List<Id> = [],
  role: Role? = none,
  handed_down: Role? = none,
  parting: Parting? = none,
}

pub fn Person.is_here(self) -> Bool { @parting is none }

// They were born into the family, unlike its two founders and those who married in.
pub fn Person.is_kin(self) -> Bool { not @parents.is_empty() }

pub fn Person.holds(self, role: Role) -> Bool {
  claim result == (@parting is none and @role == role)

  @is_here() and @role == role
}

// The role that they have, or else the one that they've handed down.
pub fn Person.known_for(self) -> Role? {
  if @role is none { @handed_down } else { @role }
}

pub fn Person.age_in(self, year: Int) -> Int { year - @born }

// They have no role yet, and are still young enough to win one at that year's dinner.
pub fn Person.has_time(self, next_dinner: Int) -> Bool {
  @role is none and @age_in(next_dinner) < age_of_adulthood
}

pub fn Person.tokens_for(self, role: Role) -> Int {
  claim result == total_won(self, role)

  winnings(@attempts, role)
}

pub fn Person.lessons_from(self, mentor: Id) -> Int { @lessons.count(it => it == mentor) }

// The role that won the most over these tries.
pub fn best_role(attempts: [Attempt]) -> Role? {
  claim if result is some(best) {
    attempts.any(attempt => attempt.role == best)
      and every attempt in attempts { winnings(attempts, attempt.role) <= winnings(attempts, best) }
  } else {
    attempts.is_empty()
  }

  attempts.max_by(attempt => winnings(attempts, attempt.role))?.role
}

fn winnings(attempts: [Attempt], role: Role) -> Int {
  attempts.sum(attempt => if attempt.role == role { attempt.tokens } else { 0 })
}

pub spec fn total_won(person: Person, role: Role) -> Int {
  person.attempts.sum(attempt => if attempt.role == role { attempt.tokens } else { 0 })
}

// These are the same person at two times, with all that they were born with.
pub spec fn is_same_person(then: Person, now: Person) -> Bool {
  then.id == now.id
    and then.name == now.name
    and then.gender == now.gender
    and then.born == now.born
    and then.is_shy == now.is_shy
    and identical(then.leanings, now.leanings)
}

pub type Family { pub readonly people: List<Person>, pub readonly roles: List<Role> }
  claim not @roles.is_empty()
  claim every id in 0..@people.size { @people[id].id == id }
  // No role is listed twice, and nobody has one that isn't listed.
  claim every a in 0..@roles.size {
    every b in 0..a { @roles[a] != @roles[b] }
  }
  claim every person in @people {
    if person.role is some(role) { @roles.has(role) }
  }
  // The table has room for only one of each role.
  claim every a in 0..@people.size {
    every b in 0..@people.size {
      every role: Role {
        a == b or not (@people[a].holds(role) and @people[b].holds(role))
      }
    }
  }

pub fn Family.new() -> Family {
  Family {
    people: [],
    roles: [:joker, :scholar, :helper, :rebel, :peacemaker, :entertainer, :dreamer],
  }
}

pub fn Family.here(self) -> List<Person> { @people.filter(person => person.is_here()) }

pub fn Family.children_of(self, id: Id) -> List<Person> {
  @people.filter(person => person.parents.has(id))
}

pub fn Family.holder(self, role: Role) -> Person? {
  @people.first_where(person => person.holds(role))
}

pub fn Family.has_room_for(self, role: Role) -> Bool {
  @roles.has(role) and not @people.any(person => person.holds(role))
}

// A newcomer gets the next id, and starts without a role.
pub fn Family.add(edit self, take person: Person) -> Id {
  id = @people.size
  @people.push(Person { ..person, id, role: none })
  id
}

pub fn Family.add_partner(edit self, id: Id, take newcomer: Person) -> Id {
  require id < @people.size

  partner = @add(Person { ..newcomer, partner: id })
  @people[id].partner = partner
  partner
}

// Gives someone a role in place of any that they had, if the table has room for it.
pub fn Family.grant(edit self, id: Id, role: Role) -> ignorable Bool {
  require id < @people.size
  claim result == (old self).has_room_for(role)
  claim if result { @people[id].role == role } else { identical(self, old self) }

  // Nobody is ever pushed out of a role by someone else.
  claim every other in 0..@people.size {
    other == id or @people[other].role == (old @people)[other].role
  }

  if not @has_room_for(role) { return false }
  @people[id].role = role
  true
}

// Moves a role from a mentor to their pupil, if the mentor still holds it.
pub fn Family.hand_down(edit self, role: Role, mentor: Id, pupil: Id) -> Bool {
  require mentor < @people.size and pupil < @people.size and mentor != pupil
  claim result == (old @people)[mentor].holds(role)
  claim if result {
    @people[pupil].role == role
      and @people[mentor].role is none
      and @people[mentor].handed_down == role
  } else {
    identical(self, old self)
  }

  claim every other in 0..@people.size {
    other == mentor or other == pupil or identical(@people[other], (old @people)[other])
  }

  if not @people[mentor].holds(role) { return false }
  @people[mentor].role = none
  @people[mentor].handed_down = role
  @people[pupil].role = role
  true
}

pub fn Family.record_lesson(edit self, pupil: Id, mentor: Id) {
  require pupil < @people.size

  @people[pupil].lessons.push(mentor)
}

pub fn Family.record(edit self, id: Id, attempt: Attempt) {
  require id < @people.size

  @people[id].attempts.push(attempt)
}

// Brings a partner to the table, and with them a role that the family didn't know.
pub fn Family.marry(edit self, id: Id, take newcomer: Person, role: Role) -> Id {
  require id < @people.size
  proved require not @roles.has(role)
  claim @roles == old @roles + [role]
  claim @has_room_for(role)

  @roles.push(role)
  @add_partner(id, Person { ..newcomer, soft_spot: role })
}

// Someone who has gone is still remembered by their role, but the table has room for it again.
pub fn Family.part_with(edit self, id: Id, parting: Parting) {
  require id < @people.size
  claim every role in @roles { not (old @people)[id].holds(role) or @has_room_for(role) }

  @people[id].parting = parting
}
