// The bids for attention that are made during a dinner, and which of them are coached or
// upstaged.
import ./family { total_won }
import ./guests { Guest, Seat }
import ./roles { Course, Role }

// What prompted a turn.
pub type Cue = own_idea | job | story

pub data Turn {
  seat: Seat,
  role: Role,
  course: Course,
  cue: Cue,
  upstaged_by: Seat? = none,
  coached_by: Seat? = none,
}

// The evening's turns, in the order in which they're taken.
pub fn turns_of(guests: [Guest]) -> List<Turn> {
  claim every turn in result { is_fair(guests, turn) }
  claim every seat in 0..guests.size { gets_a_try(guests, seat, result) }
  claim every turn in result { not is_coaching(result, turn.seat, turn.course) }

  offered = offers(guests)
  var turns = offered.filter(turn => not is_coaching(offered, turn.seat, turn.course))

  // A pupil is never a mentor, so no coached turn is given up.
  prove every turn in offered {
    if turn.coached_by is not none { turns.has(turn) }
  }

  turns.sort_by(turn => (Int(turn.course), Int(turn.role), turn.upstaged_by is none))
  turns
}

// The turns of those who are in the room for them, before any mentor stands aside.
fn offers(guests: [Guest]) -> List<Turn> {
  claim every turn in result { is_fair(guests, turn) }
  claim every seat, guest in guests {
    if guest.intent is some(role) and guest.is_at_table(role.course) {
      any turn in result {
        turn.seat == seat and turn.role == role and turn.course == role.course
      }
    }
  }

  var turns = List<Turn>()
  for seat, guest in guests {
    planned = bids(guest, seat)
    for at, bid in planned {
      invariant every made in planned[..at] {
        if guest.is_at_table(made.course) {
          any turn in turns {
            turn.seat == seat and turn.role == made.role and turn.course == made.course
          }
        }
      }

      if guest.is_at_table(bid.course) { turns.push(taken(guests, bid)) }
    }
  }

  turns
}

// Nobody upstages a coached turn.
fn taken(guests: [Guest], bid: Turn) -> Turn {
  require bid.seat < guests.size
  claim result.seat == bid.seat and result.role == bid.role and result.course == bid.course
  claim if guests[bid.seat].is_at_table(bid.course) and is_meant(guests[bid.seat], bid) {
    is_fair(guests, result)
  }

  coached_by = coach(guests, bid.seat, bid.role, bid.course)
  upstaged_by = if coached_by is none {
    rival(guests, bid.seat, bid.role, bid.course)
  } else {
    none
  }

  Turn { ..bid, coached_by, upstaged_by }
}

pub fn is_coaching(turns: [Turn], seat: Seat, course: Course) -> Bool {
  claim result == any turn in turns { turn.coached_by == seat and turn.course == course }

  turns.any(turn => turn.coached_by == seat and turn.course == course)
}

fn coach(guests: [Guest], seat: Seat, role: Role, course: Course) -> Seat? {
  require seat < guests.size

  pupil = guests[seat]
  if pupil.mentor is none or not pupil.is_child() { return none }
  for at, other in guests {
    is_mentor = pupil.mentor == other.person.id and other.is_adult() and other.person.role == role
    if is_mentor and (at - seat).abs() == 1 and other.is_at_table(course) { return at }
  }

  none
}

// It's a pupil's turn in their mentor's role, and that mentor is in the room, in the next seat.
pub spec fn is_coached_from(guests: [Guest], turn: Turn, seat: Seat) -> Bool {
  pupil = guests.get(turn.seat) else return false
  mentor = guests.get(seat) else return false
  pupil.mentor == mentor.person.id
    and 3 <= pupil.age < 18 <= mentor.age
    and mentor.person.role == turn.role
    and (seat == turn.seat - 1 or seat == turn.seat + 1)
    and mentor.is_at_table(turn.course)
}

pub spec fn is_fair(guests: [Guest], turn: Turn) -> Bool {
  turn.seat < guests.size
    and guests[turn.seat].is_at_table(turn.course)
    and is_meant(guests[turn.seat], turn)
    and (turn.coached_by is not none
      or every seat in 0..guests.size { not is_coached_from(guests, turn, seat) })
    and if turn.coached_by is some(mentor) {
      is_coached_from(guests, turn, mentor) and turn.upstaged_by is none
    } else if turn.upstaged_by is some(other) {
      other < guests.size
        and other != turn.seat
        and guests[other].is_at_table(turn.course)
        and is_ahead(guests[other], guests[turn.seat], turn.role)
    } else {
      every other in guests {
        not (other.is_at_table(turn.course) and is_ahead(other, guests[turn.seat], turn.role))
      }
    }
}

// Only a job can make a child play a role that they didn't choose.
spec fn is_meant(guest: Guest, turn: Turn) -> Bool {
  is_prompted(guest, turn)
    and (turn.cue == :job or guest.intent is none or guest.intent == turn.role)
}

spec fn is_prompted(guest: Guest, turn: Turn) -> Bool {
  match turn.cue {
    :own_idea => guest.intent == turn.role and turn.course == turn.role.course
    :job => guest.job?.role == turn.role and turn.course == turn.role.course
    :story => guest.is_teller and turn.course == :story
  }
}

// Whoever means to play a role does, whatever job they have, unless they're out of the room for it
// or are coaching then.
pub spec fn gets_a_try(guests: [Guest], seat: Seat, turns: [Turn]) -> Bool {
  guest = guests.get(seat) else return false
  if guest.intent is some(role) and guest.is_at_table(role.course) {
    (any turn in turns { turn.seat == seat and turn.role == role })
      or any turn in turns { turn.coached_by == seat and turn.course == role.course }
  }
}

// The other guest holds the role, or is trying it too and has won more for it. Nobody is ahead of
// its holder.
spec fn is_ahead(other: Guest, guest: Guest, role: Role) -> Bool {
  is_trying = other.intent == role or other.job?.role == role
  guest.person.role != role
    and (other.person.role == role
      or (is_trying and total_won(other.person, role) > total_won(guest.person, role)))
}

// A job in the role that a child meant to try anyway makes one turn, and not two.
fn bids(guest: Guest, seat: Seat) -> List<Turn> {
  claim if guest.intent is some(role) {
    any bid in result { bid.role == role and bid.course == role.course }
  }

  var planned = List<Turn>()
  job_role = guest.job?.role
  if job_role is some(role) {
    planned.push(Turn { seat, role, course: role.course, cue: :job })
  }

  if guest.intent is some(role) and job_role != role {
    planned.push(Turn { seat, role, course: role.course, cue: :own_idea })
  }

  if guest.is_teller {
    role = guest.intent else guest.person.soft_spot
    planned.push(Turn { seat, role, course: :story, cue: :story })
  }

  planned
}

// Finds whoever in the room is already getting the attention for a role. That's its holder, or else
// the child who's trying it too and has won the most tokens for it, if that's more than this one
// has.
pub fn rival(guests: [Guest], seat: Seat, role: Role, course: Course) -> Seat? {
  require seat < guests.size
  claim if result is some(other) {
    other < guests.size
      and other != seat
      and guests[other].is_at_table(course)
      and is_ahead(guests[other], guests[seat], role)
  } else {
    every other in guests {
      not (other.is_at_table(course) and is_ahead(other, guests[seat], role))
    }
  }

  if guests[seat].person.role == role { return none }
  holder = guests.find_where(other => other.person.role == role and other.is_at_table(course))
  if holder is not none { return holder }

  var leader: Seat? = none, most = guests[seat].person.tokens_for(role)
  for at, other in guests {
    invariant most >= total_won(guests[seat].person, role)
    invariant if leader is some(ahead) {
      ahead < at
        and ahead != seat
        and guests[ahead].is_at_table(course)
        and is_ahead(guests[ahead], guests[seat], role)
    } else {
      most == total_won(guests[seat].person, role) and every earlier in guests[..at] {
        not (earlier.is_at_table(course) and is_ahead(earlier, guests[seat], role))
      }
    }

    is_trying = other.intent == role or other.job?.role == role
    if at != seat
        and is_trying
        and other.is_at_table(course)
        and other.person.tokens_for(role) > most {
      (leader, most) = (at, other.person.tokens_for(role))
    }
  }

  leader
}
