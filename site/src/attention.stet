// How the adults spend their attention.
import ./guests { Guest, Seat }
import ./turns { Cue, Turn, is_fair }

pub const tokens_per_adult = 3

// One token, and the position of the turn that won it.
pub data Gift { from: Seat, turn: Size }

// How well a turn carries to someone who's this many seats away.
pub table loudness(cue: Cue, is_shy: Bool, distance: Int) -> Int {
  _      | _    | 0 => 0
  :story | _    | _ => 12
  _      | _    | 1 => 12
  :job   | _    | _ => 6
  _      | true | _ => 0
  _      | _    | 2 => 7
  _      | _    | 3 => 3
  _      | _    | _ => 0
}

// Whether a turn reaches the guest in this seat at all.
pub fn notices(guests: [Guest], seat: Seat, turn: Turn) -> Bool {
  guests[seat].is_at_table(turn.course)
    and turn.upstaged_by is none
    and loudness(turn.cue, guests[turn.seat].is_shy(), (seat - turn.seat).abs()) > 0
}

// The adults who notice a turn, whether or not they give it a token.
pub fn audience(guests: [Guest], turn: Turn) -> List<Seat> {
  claim result.is_empty() == not is_noticed(guests, turn)

  var found = List<Seat>()
  for seat, guest in guests {
    if guest.is_adult() and notices(guests, seat, turn) { found.push(seat) }
  }

  found
}

pub spec fn is_noticed(guests: [Guest], turn: Turn) -> Bool {
  any seat in 0..guests.size { guests[seat].age >= 18 and notices(guests, seat, turn) }
}

fn interest(guests: [Guest], seat: Seat, turn: Turn) -> Int {
  (listener, performer) = (guests[seat], guests[turn.seat])
  fondness = if listener.person.soft_spot == turn.role { 8 } else { 0 }
  indulgence = if performer.is_child() { 2 } else { 0 }

  // Moods change from year to year, which keeps ties from always falling the same way.
  mood = (listener.age * (performer.person.id + 2) + seat).floor_mod(3)
  loudness(turn.cue, performer.is_shy(), (seat - turn.seat).abs()) + fondness + indulgence + mood
}

// Picks the turns that one adult's tokens go to. Each token goes to the most interesting turn, and
// a turn grows less interesting with each token that it gets. A mentor's first token goes to the
// first turn that they coach.
fn favorites(guests: [Guest], seat: Seat, turns: [Turn]) -> List<Size> {
  proved require every turn in turns { is_fair(guests, turn) }
  claim result.size
    == if turns.any(turn => notices(guests, seat, turn)) { tokens_per_adult } else { 0 }
  claim every at in result { at < turns.size and notices(guests, seat, turns[at]) }
  claim every at in 0..turns.size {
    if is_first_coached(turns, at, seat) { result.first() == at }
  }

  var chosen = List<Size>()
  first = turns.find_where(turn => notices(guests, seat, turn)) else return chosen
  if turns.find_where(turn => turn.coached_by == seat) is some(at) { chosen.push(at) }
  for _ in chosen.size..tokens_per_adult {
    var best = first, highest = 0
    for at, turn in turns {
      if not notices(guests, seat, turn) { continue }
      draw = 6 * interest(guests, seat, turn) / (1 + chosen.count(earlier => earlier == at))
      if draw > highest { (best, highest) = (at, draw) }
    }

    chosen.push(best)
  }

  chosen
}

// An adult who notices anything gives exactly three tokens, and nobody else gives any.
pub fn share(guests: [Guest], turns: [Turn]) -> List<Gift> {
  proved require every turn in turns { is_fair(guests, turn) }
  claim every seat in 0..guests.size {
    result.count(gift => gift.from == seat)
      == if has_reason_to_give(guests, seat, turns) { 3 } else { 0 }
  }

  claim every gift in result {
    gift.from < guests.size
      and gift.turn < turns.size
      and notices(guests, gift.from, turns[gift.turn])
  }

  claim every seat in 0..guests.size { rewards_coaching(turns, result, seat) }

  var gifts = List<Gift>()
  for seat, guest in guests {
    if guest.is_adult() {
      gifts.append(favorites(guests, seat, turns).map(turn => Gift { from: seat, turn }))
    }
  }

  gifts
}

pub spec fn has_reason_to_give(guests: [Guest], seat: Seat, turns: [Turn]) -> Bool {
  guests[seat].age >= 18 and turns.any(turn => notices(guests, seat, turn))
}

// The first turn that this guest coaches gets one of their tokens.
pub spec fn rewards_coaching(turns: [Turn], gifts: [Gift], seat: Seat) -> Bool {
  every at in 0..turns.size {
    if is_first_coached(turns, at, seat) {
      any gift in gifts { gift.from == seat and gift.turn == at }
    }
  }
}

spec fn is_first_coached(turns: [Turn], at: Int, seat: Seat) -> Bool {
  turn = turns.get(at) else return false
  turn.coached_by == seat and every earlier in 0..at { turns[earlier].coached_by != seat }
}
