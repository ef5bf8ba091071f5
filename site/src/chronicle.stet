// A family's whole history. It follows from a seed and the player's plans, which are all that's
// saved.
import random
import ./choice { Attempt, choose }
import ./dinner { Dinner, is_deserved, lesson_at, roles_follow, tries_at }
import ./family { Family, Id, Person, age_of_adulthood, is_same_person }
import ./founding { first_year }
import ./guests { Guest, Seat }
import ./plan { Plan, is_fit_pair, suits }
import ./roles { Role }
import ./years { News, exposures, last_year }

// A dinner, the news that came before it, and the positions of the turns that won someone a role.
pub data Evening { dinner: Dinner, news: List<News>, triumphs: List<Size> }

// A handing down is a coached turn that won its role. If the turn at this position is one, this
// returns the mentor's seat.
pub fn Evening.handed_down_by(self, at: Size) -> Seat? {
  require at < @dinner.turns.size

  if @triumphs.has(at) { @dinner.turns[at].coached_by } else { none }
}

// `news` is what has happened since the last of the evenings.
pub type Chronicle {
  seed: u32,
  pub readonly family: Family,
  pub readonly evenings: List<Evening> = [],
  pub readonly news: List<News> = [],
}
  // What's in the album is never rewritten.
  claim every method {
    @evenings.size >= old @evenings.size and @evenings[..old @evenings.size] == old @evenings
  }
  // There's one dinner a year, from 1964 to 1999 at the latest.
  claim @evenings.size <= 36
  claim every at, evening in @evenings { evening.dinner.year == 1964 + at }
  // The table seats at most 14.
  claim years.headcount(@family) <= 14
  claim every evening in @evenings { evening.dinner.guests.size <= 14 }
  // Each birth and parting in the news really happened, as it's told.
  claim every item in @news { years.is_true(item, @family, 1964 + @evenings.size) }
  claim every evening in @evenings {
    every item in evening.news { years.is_true(item, @family, evening.dinner.year) }
  }
  // What a person remembers is exactly their turns as a child, and the tokens that those were
  // given.
  claim every id in 0..@family.people.size {
    @family.people[id].attempts == tries_over(@evenings, id)
  }
  // Their lessons are exactly the dinners at which they were coached.
  claim every id in 0..@family.people.size {
    @family.people[id].lessons == lessons_over(@evenings, id)
  }
  // Each guest at each dinner is one of the family, and came with the past that they had by then.
  claim every at, evening in @evenings {
    every guest in evening.dinner.guests {
      id = guest.person.id
      id < @family.people.size
        and is_same_person(guest.person, @family.people[id])
        and guest.person.attempts == tries_over(@evenings[..at], id)
        and guest.person.lessons == lessons_over(@evenings[..at], id)
    }
  }
  // Each child chose by their leanings and that past, from the first seven roles and one more for
  // each wedding so far.
  claim @family.roles.size == roles_known(@evenings) + years.roles_opened(@news).size
  claim every at, evening in @evenings {
    known = roles_known(@evenings[..=at])
    7 <= known <= @family.roles.size and every guest in evening.dinner.guests {
      if 3 <= guest.age < 18 {
        guest.intent == choose(guest.person.leanings, guest.person.attempts, @family.roles[..known])
      }
    }
  }

spec fn roles_known(evenings: [Evening]) -> Int {
  7 + evenings.sum(evening => years.roles_opened(evening.news).size)
}

// The turns that someone took as a child at these dinners, each with its tokens.
spec fn tries_over(evenings: [Evening], id: Id) -> [Attempt] {
  claim if evenings.all(evening => evening.dinner.guests.all(guest => guest.person.id != id)) {
    result.is_empty()
  }

  evenings.flat_map(evening => tries_at(evening.dinner, id))
}

// The mentor from each of these dinners at which someone had a lesson.
spec fn lessons_over(evenings: [Evening], id: Id) -> [Id] {
  claim if evenings.all(evening => evening.dinner.guests.all(guest => guest.person.id != id)) {
    result.is_empty()
  }

  evenings.flat_map(evening => lesson_at(evening.dinner, id))
}

pub fn Chronicle.new(seed: u32, plans: [Plan] = []) -> Chronicle {
  claim result.evenings.size == min(plans.size, 36)

  var rng = random.new(seed)
  var chronicle = Chronicle { seed, family: founding.found(edit rng) }
  for plan in plans { chronicle.serve(plan) }
  chronicle
}

// The year of the next dinner.
pub fn Chronicle.year(self) -> Int { first_year + @evenings.size }

pub fn Chronicle.is_finished(self) -> Bool { @evenings.size >= exposures }

// Those for whom the next dinner is their first as an adult.
pub fn Chronicle.newly_grown(self) -> List<Person> {
  @family.here().filter(person => person.age_in(@year()) == age_of_adulthood)
}

// A person's age now, or else at the last dinner that they came to.
pub fn Chronicle.last_age(self, person: Person) -> Int {
  if person.is_here() { return person.age_in(min(@year(), last_year)) }
  last = @evenings.find_last_where(evening => evening.dinner.seat_of(person.id) is not none)
  person.age_in(first_year + (last else panic("nobody leaves before their first dinner")))
}

pub fn Chronicle.serve(edit self, plan: Plan) {
  claim @evenings.size == min(old @evenings.size + 1, 36)

  // The new dinner is seated from the family as it was, with only such duties as the plan asked
  // for.
  claim if @evenings.get(old @evenings.size) is some(evening) {
    guests.is_seated_from(evening.dinner.guests, old @family, 1964 + old @evenings.size)
      and every guest in evening.dinner.guests { has_fair_duties(guest, plan) }
  }

  // Nobody has a mentor unless the plan paired them, and they may be a pair.
  claim if @evenings.get(old @evenings.size) is some(evening) {
    every guest in evening.dinner.guests {
      if guest.mentor is some(mentor) {
        plan.mentors.get(guest.person.id) == mentor
          and is_fit_pair(old @family, 1964 + old @evenings.size, guest.person.id, mentor)
      }
    }
  }

  // It's filed with the news that came before it, and roles change only by its triumphs.
  claim if @evenings.get(old @evenings.size) is some(evening) {
    evening.news == old @news
      and years.is_reported(old @family, @family, @news, 1964 + @evenings.size)
      and roles_follow(evening.dinner, evening.triumphs, old @family, @family)
      and every at in evening.triumphs { is_deserved(evening.dinner, at, @family) }
  }

  // A grown-up loses a role only to their own pupil.
  claim every id, person in old @family.people {
    if 1964 + old @evenings.size - person.born >= 18 and person.role is some(role) {
      @family.people.get(id)?.role == role
        or (@evenings.get(old @evenings.size) is some(evening) and any at in evening.triumphs {
          is_succession(evening.dinner, at, id, role, plan, old @evenings, @family)
        })
    }
  }

  // Nobody comes back.
  claim every id, person in old @family.people {
    person.parting is none or @family.people.get(id)?.parting == person.parting
  }

  if @is_finished() { return }
  year = @year()
  dinner = Dinner(year, guests.seat(@family, plan.fitted(@family, year), year))
  triumphs = dinner.leave_mark(edit @family)
  proof roles_are_inherited(dinner, triumphs, plan, @evenings, old @family, @family)
  @evenings.push(Evening { dinner, news: replace(edit @news, []), triumphs })
  prove every id in 0..@family.people.size {
    @family.people[id].attempts == tries_over(@evenings, id)
  }

  prove every id in 0..@family.people.size {
    @family.people[id].lessons == lessons_over(@evenings, id)
  }

  prove every evening in @evenings {
    every guest in evening.dinner.guests { guest.person.id < @family.people.size }
  }

  if not @is_finished() {
    var rng = random.stream(@seed, year)
    @news = years.pass(edit @family, year + 1, edit rng)
  }
}

// The turn was taken by the mentor's own pupil, who now has the role. Both were in the room, and
// the pair had had four lessons at earlier dinners.
spec fn is_succession(
  dinner: Dinner,
  at: Size,
  mentor: Id,
  role: Role,
  plan: Plan,
  earlier: [Evening],
  after: Family,
) -> Bool {
  turn = dinner.turns.get(at) else return false
  pupil = dinner.guests[turn.seat]
  plan.mentors.get(pupil.person.id) == mentor
    and after.people.get(pupil.person.id)?.role == role
    and lessons_over(earlier, pupil.person.id).count(id => id == mentor) >= 4
    and pupil.is_at_table(turn.course)
    and any guest in dinner.guests { guest.person.id == mentor and guest.is_at_table(turn.course) }
}

proof fn roles_are_inherited(
  dinner: Dinner,
  triumphs: [Size],
  plan: Plan,
  earlier: [Evening],
  before: Family,
  after: Family,
) {
  require before.people.size == after.people.size and roles_follow(dinner, triumphs, before, after)
  require every at in triumphs { is_deserved(dinner, at, after) }
  require every guest in dinner.guests {
    guests.is_true_to(guest, before, dinner.year)
      and guest.person.lessons == lessons_over(earlier, guest.person.id)
      and (guest.mentor is none or plan.mentors.get(guest.person.id) == guest.mentor)
  }

  claim every id, person in before.people {
    if dinner.year - person.born >= 18 and person.role is some(role) {
      after.people[id].role == role
        or any at in triumphs { is_succession(dinner, at, id, role, plan, earlier, after) }
    }
  }
}

spec fn has_fair_duties(guest: Guest, plan: Plan) -> Bool {
  (id, age) = (guest.person.id, guest.age)
  is_job_fair = if guest.job is some(job) {
    plan.jobs.get(id) == job and suits(job, age)
  } else {
    true
  }

  is_job_fair and if guest.is_teller { plan.teller == id and age >= 5 }
}

// Serves the same plan year after year, until a child wins a role or there's news. Returns the
// plans as they were fitted to each year.
pub fn Chronicle.coast(edit self, plan: Plan) -> List<Plan> {
  var served = List<Plan>()
  while not @is_finished() {
    fitted = (served.last() else plan).fitted(@family, @year())
    @serve(fitted)
    served.push(fitted)
    has_news = not @news.is_empty() or not @newly_grown().is_empty()
    if has_news or @evenings.last()?.triumphs.is_empty() == false { break }
  }

  served
}
