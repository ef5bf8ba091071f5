// The bids for attention that are made during a dinner, and which of them are upstaged.
import ./guests { Guest, Seat }
import ./roles { Course, Role }

// What prompted a turn.
pub type Cue = own_idea | job | story

pub data Turn { seat: Seat, role: Role, course: Course, cue: Cue, upstaged_by: Seat? = none }

// The evening's turns, in the order in which they're taken.
pub fn turns_of(guests: [Guest]) -> List<Turn> {
  claim every turn in result { is_fair(guests, turn) }

  var turns = List<Turn>()
  for seat, guest in guests {
    for bid in bids(guest, seat) {
      if guest.is_at_table(bid.course) {
        turns.push(Turn { ..bid, upstaged_by: rival(guests, seat, bid.role, bid.course) })
      }
    }
  }

  turns.sort_by(turn => (Int(turn.course), Int(turn.role), turn.upstaged_by is none))
  turns
}

pub spec fn is_fair(guests: [Guest], turn: Turn) -> Bool {
  turn.seat < guests.size
    and guests[turn.seat].is_at_table(turn.course)
    // Only a job can make a child play a role that they didn't choose.
    and (turn.cue == :job
      or guests[turn.seat].intent is none
      or guests[turn.seat].intent == turn.role)
    and if turn.upstaged_by is some(other) {
      other < guests.size and other != turn.seat and guests[other].is_at_table(turn.course)
    } else {
      not is_outranked(guests, turn.seat, turn.role, turn.course)
    }
}

// Someone else in the room holds this role.
pub spec fn is_outranked(guests: [Guest], seat: Seat, role: Role, course: Course) -> Bool {
  guests[seat].person.role != role
    and any other in guests { other.person.role == role and other.is_at_table(course) }
}

// A job in the role that a child meant to try anyway makes one turn, and not two.
fn bids(guest: Guest, seat: Seat) -> List<Turn> {
  var planned = List<Turn>()
  job_role = guest.job?.role
  if job_role is some(role) {
    planned.push(Turn { seat, role, course: role.course, cue: :job })
  }

  if guest.intent is some(role) and job_role != role {
    planned.push(Turn { seat, role, course: role.course, cue: :own_idea })
  }

  if guest.is_teller {
    role = guest.intent else guest.person.soft_spot
    planned.push(Turn { seat, role, course: :story, cue: :story })
  }

  planned
}

// Finds whoever in the room is already getting the attention for a role. That's its holder, or else
// the child who's trying it too and has won the most tokens for it, if that's more than this one
// has.
pub fn rival(guests: [Guest], seat: Seat, role: Role, course: Course) -> Seat? {
  require seat < guests.size
  claim if result is some(other) {
    other < guests.size and other != seat and guests[other].is_at_table(course)
  }

  claim result is not none or not is_outranked(guests, seat, role, course)

  if guests[seat].person.role == role { return none }
  holder = guests.find_where(other => other.person.role == role and other.is_at_table(course))
  if holder is not none { return holder }

  var leader: Seat? = none, most = guests[seat].person.tokens_for(role)
  for at, other in guests {
    is_trying = other.intent == role or other.job?.role == role
    if at != seat
        and is_trying
        and other.is_at_table(course)
        and other.person.tokens_for(role) > most {
      (leader, most) = (at, other.person.tokens_for(role))
    }
  }

  leader
}
