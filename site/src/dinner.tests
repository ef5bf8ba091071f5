import ./roles { Course, Role }
import ./sample { adult, child, is_in_room, played }
import ./turns { Cue }

// Serves dinner to these guests, and returns the family as it is afterward.
fn dine(guests: List<Guest>) -> Family {
  require Set.of(guests.map(guest => guest.person.id)).size == guests.size
  require guests.all(guest => guest.person.born == 1964 - guest.age)

  var family = Family()
  for guest in guests.sorted_by(guest => guest.person.id) {
    id = family.add(guest.person)
    if guest.person.role is some(role) { family.grant(id, role) }
  }

  _ = Dinner(1964, guests).leave_mark(edit family)
  family
}

test "a child remembers the tokens that each turn won, even if that's none" {
  tom = Guest { ..child(0, "Tom", :joker), job: :piano }
  family = dine([tom, adult(1, "Gran"), adult(2, "Ray", role: :joker)])

  // Gran gives the piano two tokens and Ray's joke one. Ray has only the piano to listen to.
  expect family.people[0].attempts.map(it => (it.role, it.tokens))
    == [(:joker, 0), (:entertainer, 5)]
  expect family.people[2].attempts.is_empty()
}

test "the eighteenth token wins a role" {
  gran = adult(1, "Gran")
  expect dine([child(0, "Ida", :dreamer, won: 14), gran]).people[0].role is none
  expect dine([child(0, "Ida", :dreamer, won: 15), gran]).people[0].role == Role.dreamer
}

test "no number of tokens wins a role that's taken" {
  ray = Guest { ..adult(2, "Ray", role: :joker), job: :basting }
  family = dine([child(0, "Tom", :joker, won: 50), adult(1, "Gran"), ray])
  expect family.people[0].tokens_for(:joker) == 53
  expect family.people.map(person => person.role) == [none, none, Role.joker]
}

test "a role has to be the child's own choice, and to win something on the night" {
  ida = child(0, "Ida", :entertainer, won: 50)
  expect dine([Guest { ..ida, intent: :rebel, job: :piano }, adult(1, "Gran")]).people[0].role
    is none
  expect dine([ida, Guest { ..adult(1, "Gran"), job: :dishes }]).people[0].role is none
}

test "of two children who earn a role on one night, the first to do so keeps it" {
  family =
    dine([child(0, "Tom", :rebel, won: 17), adult(2, "Gran"), child(1, "Ida", :rebel, won: 17)])
  expect family.people.map(person => person.role) == [Role.rebel, none, none]
}

// The adults weigh all of an evening's turns together, by the roles held on sitting down.
test "a crown doesn't protect its wearer until the next dinner" {
  tom = Guest { ..child(0, "Tom", :entertainer, won: 17), is_teller: true }
  ida = Guest { ..child(2, "Ida", :entertainer, won: 20), job: :dishes }
  diners: List<Guest> = [tom, adult(1, "Gran"), ida]
  expect dine(diners).people[0].role == Role.entertainer
  expect Dinner(1964, diners).turns.map(turn => (turn.course, turn.upstaged_by))
    == [(:pudding, none), (:story, 2)]
}

// Tom has had this many lessons from Ray, the joker, who gives a coached turn all three tokens.
fn pupil(lessons: Size, won: Size) -> Guest {
  var tom = Guest { ..child(0, "Tom", :joker, won: won), mentor: 1 }
  tom.person.lessons = List.filled(lessons, 1)
  tom
}

fn roles_after(guests: List<Guest>) -> List<Role?> {
  dine(guests).people.map(person => person.role)
}

test "a role is handed down with the eighteenth token, at the fifth lesson or later" {
  (lessons, won) = (each(3, 4, 5), each(14, 15))
  family = dine([pupil(lessons, won), adult(1, "Ray", role: :joker)])
  is_handed_down = lessons >= 4 and won == 15
  expect family.holder(:joker)?.name == if is_handed_down { "Tom" } else { "Ray" }
  expect (family.people[1].role is none) == is_handed_down
  expect family.people[1].handed_down == if is_handed_down { Role.joker } else { none }
}

test "only a coached turn that the pupil chose hands a role down" {
  (tom, ray, gran) = (pupil(9, 50), adult(1, "Ray", role: :joker), adult(2, "Gran"))
  kept: List<Role?> = [none, :joker, none]
  expect roles_after([Guest { ..tom, intent: :rebel, job: :crackers }, ray, gran]) == kept
  expect roles_after([gran, tom, Guest { ..ray, job: :basting }]) == kept
  expect roles_after([tom, gran, ray]) == kept
}

test "another mentor's lessons don't count" {
  var tom = pupil(3, 50)
  tom.person.lessons.push(2)
  expect roles_after([tom, adult(1, "Ray", role: :joker), adult(2, "Gran")])[1] == Role.joker
}

test "two coached turns are one lesson, and hand the role down once" {
  ray = adult(1, "Ray", role: :joker)
  family = dine([Guest { ..pupil(3, 50), is_teller: true }, ray])
  expect family.people[0].lessons == [1, 1, 1, 1] and family.people[1].role == Role.joker
  expect roles_after([Guest { ..pupil(4, 50), is_teller: true }, ray]) == [Role.joker, none]
}

test "a role that's handed down counts from the next dinner" {
  ida = Guest { ..child(2, "Ida", :joker, won: 50), is_teller: true }
  diners: List<Guest> = [pupil(4, 50), adult(1, "Ray", role: :joker), ida]
  expect roles_after(diners) == [Role.joker, none, none]
  expect Dinner(1964, diners).turns.last()?.upstaged_by == 1
}

// The rest of this file is a slow reading of "How to play" and README.md, tried on whole games.

// The turns that someone takes, if they're in the room.
fn model_turns(guest: Guest) -> List<(Course, Role, Cue)> {
  var found = List<(Course, Role, Cue)>()
  for role in Role.all {
    if guest.job?.role == role {
      found.push((role.course, role, :job))
    } else if guest.intent == role {
      found.push((role.course, role, :own_idea))
    }
  }

  if guest.is_teller {
    found.push((:story, guest.intent else guest.person.soft_spot, :story))
  }

  found.filter(it => is_in_room(guest, it.0))
}

// The seat of whoever coaches a turn in this role and course.
fn model_coach(diners: [Guest], seat: Seat, role: Role, course: Course) -> Int? {
  [seat - 1, seat + 1].first_where(beside => {
    mentor = diners.get(beside) else return false
    diners[seat].mentor == mentor.person.id
      and mentor.person.role == role
      and is_in_room(mentor, course)
  })
}

// The courses during which someone coaches a turn.
fn model_coaching(diners: [Guest], mentor: Seat) -> List<Course> {
  var courses = List<Course>()
  for seat, guest in diners {
    for (course, role, _) in model_turns(guest) {
      if model_coach(diners, seat, role, course) == mentor { courses.push(course) }
    }
  }

  courses
}

// A turn carries three chairs each way, a shy child's only one, and a job or a story to every seat.
fn reaches(dinner: Dinner, turn: Turn, seat: Seat) -> Bool {
  performer = dinner.guests[turn.seat]
  is_shy = performer.person.is_shy and performer.person.role is none and performer.age < 18
  range = if turn.cue != :own_idea { 99 } else if is_shy { 1 } else { 3 }
  1 <= (seat - turn.seat).abs() <= range
    and is_in_room(dinner.guests[seat], turn.course)
    and turn.upstaged_by is none
}

test "in whole games, everyone takes their turns, and the adults in earshot give their tokens" {
  for evening in played(each(:busily, :with_mentors), u32(each(0..12))).evenings {
    dinner = evening.dinner
    courses = dinner.turns.map(turn => Int(turn.course))
    expect courses == courses.sorted()
    expect dinner.gifts.all(gift => reaches(dinner, dinner.turns[gift.turn], gift.from))

    for seat, guest in dinner.guests {
      taken = dinner.turns.filter(turn => turn.seat == seat).map(it => (it.course, it.role, it.cue))
      coaching = model_coaching(dinner.guests, seat)
      expect taken == model_turns(guest).filter(it => not coaching.has(it.0))

      is_listening = guest.age >= 18 and dinner.turns.any(turn => reaches(dinner, turn, seat))
      expect dinner.gifts.count(gift => gift.from == seat) == if is_listening { 3 } else { 0 }
    }
  }
}

test "in whole games, a mentor shields their pupil's turns alone, and rewards the first" {
  var coached = 0
  for evening in played(:with_mentors, u32(each(0..12))).evenings {
    dinner = evening.dinner
    for turn in dinner.turns {
      coach = model_coach(dinner.guests, turn.seat, turn.role, turn.course)
      expect turn.coached_by.map(seat => Int(seat)) == coach
      holder = dinner.guests.find_where(it => it.person.role == turn.role)
      if coach is some(mentor) {
        coached += 1
        expect turn.upstaged_by is none
        expect dinner.gifts.first_where(gift => gift.from == mentor)?.turn
          == dinner.turns.find_where(it => it.coached_by == turn.coached_by)
      } else if holder is some(seat) and seat != turn.seat {
        expect (turn.upstaged_by == seat) == is_in_room(dinner.guests[seat], turn.course)
      }
    }
  }

  expect coached > 0
}

test "in whole games, a child wins a role with the first turn that earns it, and keeps it" {
  chronicle = played(each(:busily, :with_mentors), u32(each(0..12)))
  var totals = Map<(Id, Role), Int>(), held = Map<Id, Role>(), lessons = Map<(Id, Id), Set<Int>>()
  for guest in chronicle.evenings[0].dinner.guests {
    if guest.person.role is some(role) { held[guest.person.id] = role }
  }

  for evening in chronicle.evenings {
    dinner = evening.dinner
    expect dinner.guests.all(guest => guest.person.role == held.get(guest.person.id))

    var triumphs = List<Size>()
    for at, turn in dinner.turns {
      guest = dinner.guests[turn.seat]
      if guest.age >= 18 { continue }
      (id, tokens) = (guest.person.id, dinner.gifts.count(gift => gift.turn == at))
      totals.get_or_insert((id, turn.role), 0) += tokens
      is_free = dinner.guests.all(other => held.get(other.person.id) != turn.role)
      var is_on_offer = false
      if model_coach(dinner.guests, turn.seat, turn.role, turn.course) is not none
          and guest.mentor is some(mentor) {
        lessons.get_or_insert((id, mentor), Set()).add(dinner.year)
        is_on_offer = lessons[(id, mentor)].size >= 5 and held.get(mentor) == turn.role
      }

      is_open = is_free or is_on_offer
      if is_open and guest.intent == turn.role and tokens > 0 and totals[(id, turn.role)] >= 18 {
        if is_on_offer { held.retain((other, _) => other != guest.mentor) }
        held[id] = turn.role
        triumphs.push(at)
      }
    }

    expect evening.triumphs == triumphs
  }
}
