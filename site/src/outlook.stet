// What the player is told before dinner about how a child's evening is shaping up.
import ./attention
import ./choice
import ./dinner { lessons_for_a_role }
import ./family { Family, Person, age_of_adulthood }
import ./guests { Guest, Seat }
import ./roles { Role }
import ./turns { Cue, Turn }
import ./wording { listed, noun }
import ./years { last_year }

pub data Prospect { key cue: Cue, role: Role, is_hopeful: Bool, text: Text }

// Says who'll be able to notice each of a child's turns. Where the tokens go is left as a surprise.
pub fn prospects(guests: [Guest], seat: Seat) -> List<Prospect> {
  own = turns.turns_of(guests).filter(turn => turn.seat == seat)
  var found = own.sorted_by(turn => Int(turn.cue)).map(turn => prospect(guests, turn))

  if guests[seat].intent is some(role) and not guests[seat].is_at_table(role.course) {
    text = "Will miss the chance, in the kitchen during the {role.course.name}."
    found.insert(0, Prospect { cue: :own_idea, role, is_hopeful: false, text })
  }

  found
}

fn prospect(guests: [Guest], turn: Turn) -> Prospect {
  audience = attention.audience(guests, turn).map(seat => copy guests[seat].person.name)
  text = if turn.upstaged_by is some(rival) {
    person = guests[rival].person
    reason = if person.role == turn.role { "the {noun(turn.role)}" } else { "who's further along" }
    "{person.name}, {reason}, will steal it during the {turn.course.name}."
  } else if audience.is_empty() {
    "No grown-up is close enough to notice."
  } else if audience.size == guests.count(guest => guest.is_adult()) {
    "Every grown-up will notice."
  } else {
    "{listed(audience)} will notice."
  }

  Prospect { cue: turn.cue, role: turn.role, is_hopeful: not audience.is_empty(), text }
}

// A line on a pupil's card.
pub data Forecast { key text: Text, is_hopeful: Bool }

// Tonight's lesson, and then any warning. A child who has no mentor gets neither.
pub fn forecasts(guests: [Guest], seat: Seat, year: Int) -> List<Forecast> {
  [lesson(guests, seat), time_warning(guests[seat], year)].filter_map(it => it)
}

// Says which lesson a pupil will have, or else why there'll be none.
fn lesson(guests: [Guest], seat: Seat) -> Forecast? {
  pupil = guests[seat]
  mentor_seat = try guests.find_where(guest => guest.person.id == pupil.mentor)
  mentor = guests[mentor_seat]
  role = mentor.person.role else panic("a mentor has a role")

  if turns.turns_of(guests).any(turn => turn.coached_by == mentor_seat) {
    number = pupil.next_lesson(mentor)
    goal = if number <= lessons_for_a_role { " of {lessons_for_a_role}" } else { "" }
    return Forecast { text: "Lesson {number}{goal}", is_hopeful: true }
  }

  reason = if (seat - mentor_seat).abs() != 1 {
    "{pupil.person.name} and {mentor.person.name} aren't side by side"
  } else if pupil.intent != role and pupil.job?.role != role {
    "{pupil.person.name} has no turn as the {noun(role)}"
  } else {
    worker = if pupil.is_at_table(role.course) { mentor.person } else { pupil.person }
    "a chore keeps {worker.name} in the kitchen during the {role.course.name}"
  }

  Forecast { text: "No lesson, since {reason}.", is_hopeful: false }
}

// Warns if a pupil would fall short of five lessons even with one at every dinner, from this year's
// on.
fn time_warning(pupil: Guest, year: Int) -> Forecast? {
  // It warns exactly when the earliest fifth lesson would come after the age of 17, or after 1999.
  claim (result is not none)
    == (pupil.mentor is some(mentor) and {
      years_to_go = 4 - pupil.person.lessons.count(id => id == mentor)
      pupil.age + years_to_go > 17 or year + years_to_go > 1999
    })

  mentor = try pupil.mentor
  dinners_left = min(age_of_adulthood - pupil.age, last_year + 1 - year)
  if pupil.person.lessons_from(mentor) + dinners_left >= lessons_for_a_role { return none }
  Forecast { text: "There aren't enough dinners left for five lessons.", is_hopeful: false }
}

// The roles that a child has won tokens for and that are free or their mentor's, with the most
// tokens first.
pub fn within_reach(family: Family, guest: Guest) -> List<Role> {
  child = guest.person
  taught = family.people.first_where(person => person.id == guest.mentor)?.role
  open = family.roles.filter(role => family.has_room_for(role) or role == taught)
  open.filter(role => child.tokens_for(role) > 0).sorted_by(role => -child.tokens_for(role))
}

// The family's roles, from the one that most appeals to a child to the one that least does.
pub fn by_appeal(family: Family, child: Person) -> List<Role> {
  family.roles.sorted_by(role => -choice.appeal(child.leanings, child.attempts, role))
}
