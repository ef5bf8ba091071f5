// What a picture of the table shows: where everyone is, how they look, and where the tokens are.
import ./attention { tokens_per_adult }
import ./chronicle { Evening }
import ./dinner { Dinner }
import ./figure { Mood }
import ./guests { Guest, Place, Seat }
import ./roles { Course, Role }

pub data Pose {
  guest: Guest,
  crown: Role?,
  place: Place = :table,
  mood: Mood = :calm,
  gaze: Int = 0,
}

// An adult's token lies by their plate until it's given. Then `held` is the seat of whoever won it,
// and how many they had won before it.
pub data Token { from: Seat, number: Size, held: (Seat, Size)? = none }

pub data Tableau { year: Int, course: Course, poses: List<Pose>, tokens: List<Token> }

pub fn before_dinner(year: Int, guests: [Guest]) -> Tableau {
  poses = guests.map(guest => Pose {
    guest,
    crown: guest.person.role,
    mood: if guest.is_shy() { :calm } else { :glad },
  })

  Tableau { year, course: :soup, poses, tokens: unspent(guests) }
}

// The table just as the turn at this position has been taken.
pub fn during(evening: Evening, at: Size) -> Tableau {
  dinner = evening.dinner
  poses = List.filled_by(dinner.guests.size, seat => reaction(evening, at, seat))
  Tableau {
    year: dinner.year,
    course: dinner.turns[at].course,
    poses,
    tokens: tokens_after(dinner, at + 1),
  }
}

// Everyone within earshot looks at the performer, or else at whoever upstages them.
fn reaction(evening: Evening, at: Size, seat: Seat) -> Pose {
  dinner = evening.dinner
  (guest, turn, gifts) = (dinner.guests[seat], dinner.turns[at], dinner.gifts_to(at))
  is_watching = turn.upstaged_by is not none or attention.notices(dinner.guests, seat, turn)
  mood: Mood = if seat == turn.seat {
    if gifts.is_empty() { :glum } else { :speaking }
  } else if gifts.any(gift => gift.from == seat) {
    :beaming
  } else {
    :calm
  }

  Pose {
    guest,
    crown: crown(evening, seat, at + 1),
    place: guest.place(turn.course),
    mood,
    gaze: if is_watching { ((turn.upstaged_by else turn.seat) - seat).clamp(-1, 1) } else { 0 },
  }
}

// The photograph is taken at the very end, with everyone fetched back to the table.
pub fn portrait(evening: Evening) -> Tableau {
  dinner = evening.dinner
  poses = List.filled_by(dinner.guests.size, seat => Pose {
    guest: dinner.guests[seat],
    crown: crown(evening, seat, dinner.turns.size),
    mood: final_mood(dinner, seat),
  })

  tokens = tokens_after(dinner, dinner.turns.size).filter(token => token.held is not none)
  Tableau { year: dinner.year, course: :pudding, poses, tokens }
}

fn final_mood(dinner: Dinner, seat: Seat) -> Mood {
  guest = dinner.guests[seat]
  match dinner.tokens_won(seat) {
    _ if guest.is_baby() => :asleep
    0 if guest.is_child() => :glum
    0 | 1 => :calm
    2..=3 => :glad
    else => :beaming
  }
}

// The role that someone holds once this many turns have been taken.
fn crown(evening: Evening, seat: Seat, turns_taken: Size) -> Role? {
  turns = evening.dinner.turns
  for at in evening.triumphs {
    if at >= turns_taken { continue }
    if turns[at].seat == seat { return turns[at].role }
    if evening.handed_down_by(at) == seat { return none }
  }

  evening.dinner.guests[seat].person.role
}

fn unspent(guests: [Guest]) -> List<Token> {
  var tokens = List<Token>()
  for from, guest in guests {
    if guest.is_adult() {
      tokens.append(List.filled_by(tokens_per_adult, number => Token { from, number }))
    }
  }

  tokens
}

fn tokens_after(dinner: Dinner, turns_taken: Size) -> List<Token> {
  var tokens = unspent(dinner.guests), won: List<Size> = List.filled(dinner.guests.size, 0)
  for at, turn in dinner.turns[..turns_taken] {
    for gift in dinner.gifts_to(at) {
      next = tokens.find_last_where(token => token.from == gift.from and token.held is none)
      tokens[next else panic("an adult never gives more tokens than they have")].held =
        (turn.seat, won[turn.seat])
      won[turn.seat] += 1
    }
  }

  tokens
}
