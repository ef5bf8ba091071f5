// Guests for small tables whose outcomes can be worked out by hand, and whole games played at
// random.
import random
import ./choice { Attempt }
import ./chronicle { Chronicle }
import ./dinner { Dinner }
import ./family { Family, Id, Person }
import ./founding
import ./guests { Guest }
import ./looks { pick }
import ./plan { Plan, can_be_mentor, can_be_pupil }
import ./roles { Course, Job, Role }

fn person(id: Id, name: Str, age: Int) -> Person {
  var rng = random.new(id)
  someone = founding.stranger(edit rng, Family(), :female, founding.first_year - age)
  Person { ..someone, id, name, soft_spot: :magician }
}

pub fn adult(id: Id, name: Str, role: Role? = none, soft_spot: Role = :magician) -> Guest {
  Guest { person: Person { ..person(id, name, 42), role, soft_spot }, age: 42, intent: role }
}

// `won` is how many tokens the child has already won for the role that they mean to try.
pub fn child(id: Id, name: Str, intent: Role, won: Size = 0, is_shy: Bool = false) -> Guest {
  var guest = Guest { person: Person { ..person(id, name, 9), is_shy }, age: 9, intent }
  if won > 0 {
    guest.person.attempts.push(Attempt { year: 1963, role: intent, tokens: won })
  }

  guest
}

// A plan that scatters the seats and jobs, and that often asks for the impossible. The answers in
// replay.tests depend on these plans, and on the two kinds below.
fn careless_plan(edit rng: random.Rng, family: Family) -> Plan {
  var plan = Plan { seating: family.people.map(person => person.id), teller: rng.below(20) }
  rng.shuffle(edit plan.seating)
  for job in rng.sample(Job.all, 6) { plan.assign(rng.below(family.people.size), job) }
  plan
}

// A plan that keeps the kitchen full, often with the eldest, and that favors the children.
fn busy_plan(edit rng: random.Rng, family: Family, year: Int) -> Plan {
  here = family.here()
  ids = here.map(person => person.id)
  children = here.filter(person => 5 <= year - person.born < 18).map(person => person.id)
  var plan = Plan { seating: ids, teller: rng.choice(children + children + ids) }
  rng.shuffle(edit plan.seating)
  for id in children {
    if rng.below(2) == 0 { plan.assign(id, pick(edit rng, Job.all)) }
  }

  for chore in [Job.basting, :custard, :dishes] { plan.assign(pick(edit rng, ids), chore) }
  if rng.below(3) == 0 and here.min_by(person => person.born) is some(eldest) {
    plan.assign(eldest.id, :basting)
  }

  plan
}

// A busy plan that mostly keeps last year's pairs, seats them together, and gives each pupil the
// job for their mentor's role.
fn mentoring_plan(edit rng: random.Rng, family: Family, year: Int, last: Plan) -> Plan {
  var plan = Plan { ..busy_plan(edit rng, family, year), mentors: last.mentors }
  mentors = family.people.filter(person => can_be_mentor(person, year))
  for pupil in family.people.filter(person => can_be_pupil(person, year)) {
    if rng.below(12) == 0 { plan.unpair(pupil.id) }
    if not plan.mentors.has(pupil.id) and rng.choice(mentors.map(it => it.id)) is some(mentor) {
      if rng.below(6) == 0 or not plan.mentors.values().has(mentor) { plan.pair(pupil.id, mentor) }
    }
  }

  plan = plan.fitted(family, year)
  for pupil, mentor in copy plan.mentors {
    if rng.below(8) > 0 {
      plan.seating.retain(id => id != pupil)
      seat = plan.seating.find(mentor) else panic("a mentor has a seat")
      plan.seating.insert(seat + rng.below(2), pupil)
    }

    job = Job.all.first_where(it => it.role == family.people[mentor].role)
    if rng.below(3) > 0 { plan.assign(pupil, job else panic("every role has a job")) }
  }

  plan
}

// How a whole game is planned. Only the last of these has mentors.
pub type Style = carelessly | busily | with_mentors

pub fn played(style: Style, seed: u32) -> Chronicle {
  var chronicle = Chronicle(seed), rng = random.new(seed), plan = Plan {}
  while not chronicle.is_finished() {
    plan = match style {
      :carelessly => careless_plan(edit rng, chronicle.family)
      :busily => busy_plan(edit rng, chronicle.family, chronicle.year())
      :with_mentors => mentoring_plan(edit rng, chronicle.family, chronicle.year(), plan)
    }

    chronicle.serve(plan)
  }

  chronicle
}

// The plans that would play this game again, from its seed.
pub fn plans_of(game: Chronicle) -> List<Plan> {
  game.evenings.map(evening => plan_of(evening.dinner))
}

fn plan_of(dinner: Dinner) -> Plan {
  var plan = Plan { seating: dinner.guests.map(guest => guest.person.id) }
  for guest in dinner.guests {
    if guest.job is some(job) { plan.assign(guest.person.id, job) }
    if guest.mentor is some(mentor) { plan.pair(guest.person.id, mentor) }
    if guest.is_teller { plan.teller = guest.person.id }
  }

  plan
}

// This is worked out afresh from the job and the age, so as not to share a slip with `Guest.place`.
pub fn is_in_room(guest: Guest, course: Course) -> Bool {
  match course {
    :soup => guest.job != :basting
    :roast => guest.job != :custard
    :pudding => guest.job != :dishes and guest.age >= 3
    :story => guest.age >= 5
  }
}
