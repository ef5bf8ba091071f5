// An evening as a list of moments, each with a time and a place, so that it's clear who saw what.
import ./attention
import ./chronicle { Evening }
import ./dinner { Dinner }
import ./family { Family, Id, Parting, Person }
import ./guests { Guest, Place, Seat }
import ./looks { Gender }
import ./roles { Course, Job, Role }
import ./turns { Cue }

pub data Someone { id: Id, name: Text, gender: Gender, age: Int }

// `number` counts this pair's lessons, up to and including tonight's.
pub data Lesson { mentor: Someone, number: Int }

// A turn as it looked to those in the room. `givers` has an entry for each token, and
// `is_noticed` says whether any adult noticed it, even without giving one. Only a coached turn has
// a `lesson`, and `handed_down_by` is its mentor if it won their role.
pub data Deed {
  role: Role,
  cue: Cue,
  is_chosen: Bool,
  is_shy: Bool,
  is_holder: Bool,
  is_triumph: Bool,
  is_noticed: Bool,
  givers: List<Someone>,
  upstaged_by: Someone?,
  lesson: Lesson?,
  handed_down_by: Someone?,
}

pub type Happening =
  | deed(Deed)
  | welcome
  | toast(absent: Text, parting: Parting)
  | chore(Job)
  | sleep

pub data Moment { year: Int, course: Course, place: Place, who: Someone, what: Happening }

pub fn someone(person: Person, year: Int) -> Someone {
  Someone { id: person.id, name: person.name, gender: person.gender, age: person.age_in(year) }
}

// All that happened, in every room. `family` only supplies the names of those who have gone.
pub fn of(evening: Evening, family: Family) -> List<Moment> {
  claim every it in result { it.year == evening.dinner.year }
  claim every it in result { happened(it, evening, family) }

  // No turn and no chore is left out.
  claim every at in 0..evening.dinner.turns.size {
    any it in result { tells_of_turn(it, evening, at) }
  }

  claim every guest in evening.dinner.guests {
    if guest.job is some(job) and job.role is none {
      any it in result { it.who.id == guest.person.id and it.what == :chore(job) }
    }
  }

  dinner = evening.dinner
  var moments = List<Moment>()
  for item in evening.news {
    match item {
      :wedding(id, _) | :birth(id) => if welcome(dinner, id) is some(it) { moments.push(it) }
      :parting(id, parting) => if toast(dinner, family.people[id], parting) is some(it) {
        moments.push(it)
      }
    }
  }

  for at in 0..dinner.turns.size { moments.push(of_turn(evening, at)) }
  for guest in dinner.guests {
    if guest.job is some(job) and job.is_chore() {
      moments.push(moment(dinner, guest, job.course, :chore(job)))
    }

    if guest.place(:story) == :bed { moments.push(moment(dinner, guest, :story, :sleep)) }
  }

  moments
}

pub fn of_turn(evening: Evening, at: Size) -> Moment {
  require at < evening.dinner.turns.size
  claim result.year == evening.dinner.year
  claim result.course == evening.dinner.turns[at].course and result.place == :table
  claim tells_of_turn(result, evening, at)

  dinner = evening.dinner
  turn = dinner.turns[at]
  guest = dinner.guests[turn.seat]
  deed = Deed {
    role: turn.role,
    cue: turn.cue,
    is_chosen: guest.intent == turn.role,
    is_shy: guest.is_shy(),
    is_holder: guest.person.role == turn.role,
    is_triumph: evening.triumphs.has(at),
    is_noticed: not attention.audience(dinner.guests, turn).is_empty(),
    givers: dinner.gifts_to(at).map(gift => seated(dinner, gift.from)),
    upstaged_by: turn.upstaged_by.map(seat => seated(dinner, seat)),
    lesson: turn.coached_by.map(seat => Lesson {
      mentor: seated(dinner, seat),
      number: guest.next_lesson(dinner.guests[seat]),
    }),
    handed_down_by: evening.handed_down_by(at).map(seat => seated(dinner, seat)),
  }

  moment(dinner, guest, turn.course, :deed(deed))
}

fn seated(dinner: Dinner, seat: Seat) -> Someone {
  someone(dinner.guests[seat].person, dinner.year)
}

// A moment takes place wherever its subject is at the time.
fn moment(dinner: Dinner, guest: Guest, course: Course, take what: Happening) -> Moment {
  who = someone(guest.person, dinner.year)
  Moment { year: dinner.year, course, place: guest.place(course), who, what }
}

// A newcomer who's sent straight to the kitchen is welcomed on coming back.
fn welcome(dinner: Dinner, id: Id) -> Moment? {
  claim if result is some(it) {
    it.year == dinner.year
      and it.who.id == id
      and it.what == :welcome
      and it.place == :table
      and has_its_subject(it, dinner)
  }

  guest = dinner.guests[try dinner.seat_of(id)]
  course = try Course.all.first_where(course => guest.is_at_table(course))
  moment(dinner, guest, course, :welcome)
}

// The eldest adult at the table raises a glass over the soup.
fn toast(dinner: Dinner, absent: Person, parting: Parting) -> Moment? {
  claim if result is some(it) {
    it.year == dinner.year
      and it.what == :toast(absent.name, parting)
      and it.who.age >= 18
      and it.place == :table
      and has_its_subject(it, dinner)
  }

  adults = dinner.guests.filter(guest => guest.is_adult() and guest.is_at_table(:soup))
  eldest = try adults.max_by(guest => guest.age)
  moment(dinner, eldest, :soup, :toast(absent.name, parting))
}

// The moment is a true part of this evening.
pub spec fn happened(it: Moment, evening: Evening, family: Family) -> Bool {
  dinner = evening.dinner
  it.year == dinner.year and has_its_subject(it, dinner) and match it.what {
    :deed(_) => any at in 0..dinner.turns.size { tells_of_turn(it, evening, at) }
    :welcome => it.place == :table and any item in evening.news { item.newcomer() == it.who.id }
    :toast(name, parting) => it.place == :table and it.who.age >= 18 and any item in evening.news {
      item is :parting(id, how)
        and how == parting
        and id < family.people.size
        and family.people[id].name == name
    }
    :chore(job) => it.place == :kitchen
      and it.course == job.course
      and any guest in dinner.guests { guest.person.id == it.who.id and guest.job == job }
    :sleep => it.place == :bed
  }
}

// The moment is about one of the guests, who was in that room during that course.
spec fn has_its_subject(it: Moment, dinner: Dinner) -> Bool {
  any guest in dinner.guests { names(it.who, guest) and guest.place(it.course) == it.place }
}

spec fn names(who: Someone, guest: Guest) -> Bool {
  person = guest.person
  who.id == person.id
    and who.name == person.name
    and who.gender == person.gender
    and who.age == guest.age
}

// The moment has the right performer, role and outcome for the turn at this position.
pub spec fn tells_of_turn(it: Moment, evening: Evening, at: Int) -> Bool {
  dinner = evening.dinner
  turn = dinner.turns.get(at) else return false
  :deed(deed) = it.what else return false
  guest = dinner.guests[turn.seat]
  gifts = dinner.gifts.filter(gift => gift.turn == at)
  it.year == dinner.year
    and it.course == turn.course
    and it.place == :table
    and names(it.who, guest)
    and deed.role == turn.role
    and deed.cue == turn.cue
    and deed.is_chosen == (guest.intent == turn.role)
    and deed.is_holder == (guest.person.role == turn.role)
    and deed.is_shy == (guest.person.is_shy and guest.person.role is none and 3 <= guest.age < 18)
    and deed.is_triumph == (any won in evening.triumphs { won == at })
    and deed.is_noticed == attention.is_noticed(dinner.guests, turn)
    and deed.givers.size == gifts.size
    and (every i, gift in gifts {
      gift.from < dinner.guests.size and names(deed.givers[i], dinner.guests[gift.from])
    })
    and match turn.upstaged_by {
      some(seat) => deed.upstaged_by is some(rival) and names(rival, dinner.guests[seat])
      none => deed.upstaged_by is none
    }
    and match turn.coached_by {
      some(seat) => deed.lesson is some(lesson)
        and names(lesson.mentor, dinner.guests[seat])
        and lesson.number == 1 + guest.person.lessons.count(id => id == lesson.mentor.id)
      none => deed.lesson is none
    }
    and match deed.handed_down_by {
      some(mentor) => deed.is_triumph and deed.lesson?.mentor == mentor
      none => not deed.is_triumph or deed.lesson is none
    }
}
