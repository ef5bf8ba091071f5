// What the player is told before dinner about how a child's evening is shaping up.
import ./attention
import ./choice
import ./family { Family, Person }
import ./guests { Guest, Seat }
import ./roles { Role }
import ./turns { Cue, Turn }
import ./wording { listed, noun }

pub data Prospect { key cue: Cue, role: Role, is_hopeful: Bool, text: Text }

// Says who'll be able to notice each of a child's turns. Where the tokens go is left as a surprise.
pub fn prospects(guests: [Guest], seat: Seat) -> List<Prospect> {
  own = turns.turns_of(guests).filter(turn => turn.seat == seat)
  var found = own.sorted_by(turn => Int(turn.cue)).map(turn => prospect(guests, turn))

  if guests[seat].intent is some(role) and not guests[seat].is_at_table(role.course) {
    text = "Will miss the chance, in the kitchen during the {role.course.name}."
    found.insert(0, Prospect { cue: :own_idea, role, is_hopeful: false, text })
  }

  found
}

fn prospect(guests: [Guest], turn: Turn) -> Prospect {
  audience = attention.audience(guests, turn).map(seat => copy guests[seat].person.name)
  text = if turn.upstaged_by is some(rival) {
    person = guests[rival].person
    reason = if person.role == turn.role { "the {noun(turn.role)}" } else { "who's further along" }
    "{person.name}, {reason}, will steal it during the {turn.course.name}."
  } else if audience.is_empty() {
    "No grown-up is close enough to notice."
  } else if audience.size == guests.count(guest => guest.is_adult()) {
    "Every grown-up will notice."
  } else {
    "{listed(audience)} will notice."
  }

  Prospect { cue: turn.cue, role: turn.role, is_hopeful: not audience.is_empty(), text }
}

// The free roles that a child has won tokens for, with the most tokens first.
pub fn within_reach(family: Family, child: Person) -> List<Role> {
  started = family.roles.filter(role => family.has_room_for(role) and child.tokens_for(role) > 0)
  started.sorted_by(role => -child.tokens_for(role))
}

// The family's roles, from the one that most appeals to a child to the one that least does.
pub fn by_appeal(family: Family, child: Person) -> List<Role> {
  family.roles.sorted_by(role => -choice.appeal(child.leanings, child.attempts, role))
}
