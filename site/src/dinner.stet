// One dinner from soup to story, and the mark that it leaves on the children.
import ./attention { Gift }
import ./choice { Attempt }
import ./family { Family, Id, Person, is_same_person, total_won }
import ./guests { Guest, Seat }
import ./turns { Turn }

// A child grows into a role after winning this many tokens for it, over any number of dinners.
pub const tokens_for_a_role = 18

// A mentor can hand a role down at this lesson, or at any later one.
pub const lessons_for_a_role = 5

// The guests are as they were on sitting down.
pub type Dinner {
  pub readonly year: Int,
  pub readonly guests: List<Guest>,
  pub readonly turns: List<Turn>,
  pub readonly gifts: List<Gift>,
}
  // Nobody has two seats, which would double their tokens, and everyone's age is their real one.
  claim every a in 0..@guests.size {
    every b in 0..a { @guests[a].person.id != @guests[b].person.id }
  }
  claim every guest in @guests { guest.age == @year - guest.person.born }
  // No adult ever gives more than three tokens, and nobody else gives any.
  claim every seat in 0..@guests.size {
    @gifts.count(gift => gift.from == seat) <= if @guests[seat].age >= 18 { 3 } else { 0 }
  }
  claim every gift in @gifts { gift.from < @guests.size and gift.turn < @turns.size }
  claim every turn in @turns { turns.is_fair(@guests, turn) }
  claim every seat in 0..@guests.size { turns.gets_a_try(@guests, seat, @turns) }
  // A mentor takes no turn in a course that they coach in, and gives their first such turn a token.
  claim every turn in @turns { not turns.is_coaching(@turns, turn.seat, turn.course) }
  claim every seat in 0..@guests.size { attention.rewards_coaching(@turns, @gifts, seat) }
  // A token comes from someone else who's in the room, and never goes to an upstaged turn.
  claim every gift in @gifts {
    turn = @turns[gift.turn]
    gift.from != turn.seat
      and @guests[gift.from].is_at_table(turn.course)
      and turn.upstaged_by is none
  }

pub fn Dinner.new(year: Int, take guests: List<Guest>) -> Dinner {
  proved require every a in 0..guests.size {
    every b in 0..a { guests[a].person.id != guests[b].person.id }
  }

  proved require every guest in guests { guest.age == year - guest.person.born }
  claim result.year == year and identical(result.guests, guests)

  // An adult who notices anything gives all three tokens.
  claim every seat in 0..guests.size {
    if attention.has_reason_to_give(guests, seat, result.turns) {
      result.gifts.count(gift => gift.from == seat) == 3
    }
  }

  evening = turns.turns_of(guests)
  gifts = attention.share(guests, evening)
  Dinner { year, guests, turns: evening, gifts }
}

pub fn Dinner.seat_of(self, id: Id) -> Seat? { @guests.find_where(guest => guest.person.id == id) }

pub fn Dinner.gifts_to(self, turn: Size) -> List<Gift> { @gifts.filter(gift => gift.turn == turn) }

pub fn Dinner.tokens_won(self, seat: Seat) -> Int {
  @gifts.count(gift => @turns[gift.turn].seat == seat)
}

// Adds the evening to each child's past, and gives roles to those who've grown into them. Returns
// the positions of the turns that won a role.
pub fn Dinner.leave_mark(self, edit family: Family) -> List<Size> {
  claim family.roles == old family.roles and family.people.size == old family.people.size
  claim every id in 0..family.people.size {
    is_marked((old family).people[id], family.people[id], tries_at(self, id))
  }

  claim every id in 0..family.people.size {
    family.people[id].lessons == (old family).people[id].lessons + lesson_at(self, id)
  }

  claim every at in result { is_deserved(self, at, family) }
  claim roles_follow(self, result, old family, family)

  var triumphs = List<Size>()
  for at in 0..@turns.size {
    // Each past has gained just the turns so far.
    invariant every id in 0..family.people.size {
      is_marked((old family).people[id], family.people[id], first_tries(self, id, at))
    }

    if @mark_turn(at, edit family) { triumphs.push(at) }
  }

  @mark_lessons(edit family)
  triumphs
}

// However many of a pupil's turns were coached, they make one lesson.
fn Dinner.mark_lessons(self, edit family: Family) {
  claim family.roles == old family.roles and family.people.size == old family.people.size
  claim every id in 0..family.people.size {
    has_learned((old family).people[id], family.people[id], lesson_at(self, id))
  }

  for seat, guest in @guests {
    invariant every id in 0..family.people.size {
      is_done = any earlier in 0..seat { @guests[earlier].person.id == id }
      has_learned(
        (old family).people[id],
        family.people[id],
        if is_done { lesson_at(self, id) } else { [] },
      )
    }

    is_coached = @turns.any(turn => turn.seat == seat and turn.coached_by is not none)
    if is_coached and guest.mentor is some(mentor) { family.record_lesson(guest.person.id, mentor) }
  }
}

// Returns true if the turn wins its role.
fn Dinner.mark_turn(self, at: Size, edit family: Family) -> Bool {
  require at < @turns.size
  claim family.roles == old family.roles and family.people.size == old family.people.size
  claim every id in 0..family.people.size {
    is_marked((old family).people[id], family.people[id], try_in(self, at, id))
  }

  claim if result { is_deserved(self, at, family) }
  claim every id in 0..family.people.size {
    (before, after) = ((old family).people[id], family.people[id])
    after.lessons == before.lessons
      and (keeps_role(before, after) or (result and is_changed_by(self, at, after)))
  }

  turn = @turns[at]
  guest = @guests[turn.seat]
  if not guest.is_child() { return false }

  (id, tokens) = (guest.person.id, @gifts_to(at).size)
  family.record(id, Attempt { year: @year, role: turn.role, tokens })

  // A role that's only ever played to order isn't the child's own.
  is_own_success = guest.intent == turn.role and tokens > 0
  is_earned = is_own_success and family.people[id].tokens_for(turn.role) >= tokens_for_a_role
  if not is_earned { return false }

  // A role is won if it's free, unless the turn was coached. Then it's the mentor's to hand down.
  match turn.coached_by {
    none => family.grant(id, turn.role)
    some(seat) => {
      mentor = @guests[seat]
      is_ready = guest.next_lesson(mentor) >= lessons_for_a_role
      is_ready and family.hand_down(turn.role, mentor.person.id, id)
    }
  }
}

// The turn was a child's own choice, and won a token tonight and 18 in all. If it was coached, the
// pair had had four lessons before. The child now has that role.
pub spec fn is_deserved(dinner: Dinner, at: Size, family: Family) -> Bool {
  turn = dinner.turns.get(at) else return false
  guest = dinner.guests[turn.seat]
  child = family.people.get(guest.person.id) else return false
  3 <= guest.age < 18
    and guest.intent == turn.role
    and child.role == turn.role
    and dinner.gifts.count(gift => gift.turn == at) > 0
    and total_won(child, turn.role) >= 18
    and if turn.coached_by is some(seat) {
      guest.person.lessons.count(id => id == dinner.guests[seat].person.id) >= 4
    }
}

// Nobody's role changes but by a triumph of their own, or one that they coached.
pub spec fn roles_follow(dinner: Dinner, triumphs: [Size], before: Family, after: Family) -> Bool {
  every id, person in after.people {
    if before.people.get(id) is some(was) {
      keeps_role(was, person) or any at in triumphs { is_changed_by(dinner, at, person) }
    } else {
      person.role is none
    }
  }
}

spec fn keeps_role(before: Person, after: Person) -> Bool {
  after.role == before.role and after.handed_down == before.handed_down
}

// The turn was this person's as a child, or else they coached it, and have handed its role down.
spec fn is_changed_by(dinner: Dinner, at: Size, person: Person) -> Bool {
  turn = dinner.turns.get(at) else return false
  guest = dinner.guests[turn.seat]
  (guest.person.id == person.id and guest.age < 18)
    or (turn.coached_by is some(seat)
      and dinner.guests[seat].person.id == person.id
      and person.role is none
      and person.handed_down == turn.role)
}

// Only a person's past and their role have changed, and the past only by these tries.
spec fn is_marked(before: Person, after: Person, tries: [Attempt]) -> Bool {
  is_same_person(before, after)
    and after.parting == before.parting
    and after.attempts == before.attempts + tries
}

// Only a person's lessons have changed, and only by these.
spec fn has_learned(before: Person, after: Person, lessons: [Id]) -> Bool {
  is_marked(before, after, [])
    and keeps_role(before, after)
    and after.lessons == before.lessons + lessons
}

// This has someone's mentor, once, if any of their turns at this dinner was coached.
pub spec fn lesson_at(dinner: Dinner, id: Id) -> [Id] {
  claim if dinner.guests.all(guest => guest.person.id != id) { result.is_empty() }

  seat = dinner.guests.find_where(guest => guest.person.id == id) else return []
  mentor = dinner.guests[seat].mentor else return []
  is_coached = any turn in dinner.turns { turn.seat == seat and turn.coached_by is not none }
  if is_coached { [mentor] } else { [] }
}

// The turns that someone took at this dinner as a child, each with the tokens that it was given.
pub spec fn tries_at(dinner: Dinner, id: Id) -> [Attempt] {
  claim if dinner.guests.all(guest => guest.person.id != id) { result.is_empty() }

  first_tries(dinner, id, dinner.turns.size)
}

spec fn first_tries(dinner: Dinner, id: Id, turns_taken: Int) -> [Attempt] {
  claim if dinner.guests.all(guest => guest.person.id != id) { result.is_empty() }

  if turns_taken <= 0 { return [] }
  first_tries(dinner, id, turns_taken - 1) + try_in(dinner, turns_taken - 1, id)
}

// This is empty unless the turn was this person's, as a child.
spec fn try_in(dinner: Dinner, at: Int, id: Id) -> [Attempt] {
  turn = dinner.turns.get(at) else return []
  guest = dinner.guests[turn.seat]
  if guest.person.id != id or not (3 <= guest.age < 18) { return [] }
  tokens = dinner.gifts.count(gift => gift.turn == at)
  [Attempt { year: dinner.year, role: turn.role, tokens }]
}
