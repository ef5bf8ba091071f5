// What happens to a family between dinners: weddings, births, moves and deaths.
import random { Rng }
import ./family { Family, Id, Parting, Person, age_of_adulthood, is_same_person }
import ./founding { first_year }
import ./looks { Gender }
import ./roles { Role }

// The family has one roll of film, and takes one photograph a year.
pub const exposures = 36
pub const last_year = first_year + exposures - 1

pub const most_seats = 14
const fewest_seats = 7

// A wedding names the newcomer, and the role that comes with them.
pub type News = wedding(newcomer: Id, role: Role) | birth(Id) | parting(Id, Parting)

// Brings the family up to the dinner of `year`.
pub fn pass(edit family: Family, year: Int, edit rng: Rng) -> List<News> {
  claim leads_to(old family, result, family, year)

  var news = List<News>()
  for id in 0..family.people.size {
    // The news so far accounts for all that has changed.
    invariant leads_to(old family, news, family, year)

    spec before = family
    more = befall(edit family, id, year, edit rng)
    proof news_adds_up(old family, news, before, more, family, year)
    news.append(more)
  }

  news
}

// At most one thing happens to each person in a year.
fn befall(edit family: Family, id: Id, year: Int, edit rng: Rng) -> List<News> {
  claim leads_to(old family, result, family, year)

  person = copy family.people[id]
  if not person.is_here() { return [] }

  if rng.below(100) < chance_of_dying(person.age_in(year)) {
    see_off(edit family, [id], :died)
  } else if rng.below(100) < chance_of_moving(family, person, year) {
    see_off(edit family, household(family, person), :moved_away)
  } else if rng.below(100) < chance_of_marrying(family, person, year) {
    [wed(edit family, person, edit rng)]
  } else if rng.below(100) < chance_of_a_baby(family, person, year) {
    [bear(edit family, person, year, edit rng)]
  } else {
    []
  }
}

fn see_off(edit family: Family, leavers: [Id], parting: Parting) -> List<News> {
  proved require every id in leavers {
    id < family.people.size and family.people[id].parting is none
  }

  claim every year: Int { leads_to(old family, result, family, year) }

  for at, id in leavers {
    invariant headcount(family) <= headcount(old family)
    invariant every other in 0..family.people.size {
      was = (old family).people[other]
      identical(
        family.people[other],
        if leavers[..at].has(other) { Person { ..was, parting } } else { was },
      )
    }

    family.part_with(id, parting)
  }

  leavers.map(id => News.parting(id, parting))
}

fn bear(edit family: Family, person: Person, year: Int, edit rng: Rng) -> News {
  proved require headcount(family) < 14
  claim leads_to(old family, [result], family, year)

  partner = person.partner else panic("only a couple has a baby")
  gender = founding.any_gender(edit rng)
  :birth(family.add(founding.child_of(edit rng, family, (person.id, partner), gender, year)))
}

// The family went from `before` to `after` just as the news says, and still fits round the table.
pub spec fn leads_to(before: Family, news: [News], after: Family, year: Int) -> Bool {
  is_undisturbed(before, after)
    and is_reported(before, after, news, year)
    and headcount(after) <= max(headcount(before), 14)
}

proof fn news_adds_up(
  first: Family,
  early: [News],
  middle: Family,
  late: [News],
  last: Family,
  year: Int,
) {
  require leads_to(first, early, middle, year) and leads_to(middle, late, last, year)
  claim leads_to(first, early + late, last, year)
}

// Nobody's leanings, past or role has changed, nobody has come back, and a newcomer has no past.
pub spec fn is_undisturbed(before: Family, after: Family) -> Bool {
  before.people.size <= after.people.size and every id in 0..after.people.size {
    now = after.people[id]
    if id < before.people.size {
      then = before.people[id]
      is_same_person(then, now)
        and now.attempts == then.attempts
        and now.lessons == then.lessons
        and now.role == then.role
        and now.handed_down == then.handed_down
        and (then.parting is none or now.parting == then.parting)
    } else {
      now.attempts.is_empty() and now.lessons.is_empty() and now.role is none
    }
  }
}

// The news is all true and all new, and it has every arrival, departure and new role.
pub spec fn is_reported(before: Family, after: Family, news: [News], year: Int) -> Bool {
  (every item in news { is_true(item, after, year) and is_new(item, before) })
    and (every id in before.people.size..after.people.size {
      any item in news { item.newcomer() == id }
    })
    and (every id in 0..before.people.size {
      if after.people.get(id)?.parting is some(parting) {
        before.people[id].parting is not none or news.has(:parting(id, parting))
      }
    })
    and after.roles == before.roles + roles_opened(news)
}

pub spec fn is_true(item: News, family: Family, year: Int) -> Bool {
  match item {
    :wedding(id, _) => id < family.people.size
    :birth(id) => id < family.people.size and family.people[id].born == year
    :parting(id, parting) => id < family.people.size and family.people[id].parting == parting
  }
}

spec fn is_new(item: News, before: Family) -> Bool {
  match item {
    :wedding(id, _) | :birth(id) => id >= before.people.size
    :parting(id, _) => id >= before.people.size or before.people[id].parting is none
  }
}

pub spec fn News.newcomer(self) -> Id? {
  match self {
    :wedding(id, _) | :birth(id) => id
    :parting(_, _) => none
  }
}

pub spec fn roles_opened(news: [News]) -> [Role] {
  news.flat_map(item => if item is :wedding(_, role) { [role] } else { [] })
}

pub spec fn headcount(family: Family) -> Int {
  family.people.count(person => person.parting is none)
}

// The chances are in percent. A couple's are counted once, for the one who was born into the
// family.
fn chance_of_dying(age: Int) -> Int { max(0, 5 * (age - 75)) }

// Someone who grew up without a role has less to come back for. Nobody leaves a child behind, or
// leaves the table without a next generation.
fn chance_of_moving(family: Family, person: Person, year: Int) -> Int {
  (here, age) = (family.here(), person.age_in(year))
  has_young_child =
    family.children_of(person.id).any(child => child.age_in(year) < age_of_adulthood)
  heirs = here.count(other => other.id != person.id and other.is_kin() and other.age_in(year) < 30)
  is_needed = has_young_child or heirs < 3 or here.size - 2 < fewest_seats
  if not person.is_kin() or age <= age_of_adulthood or 28 < age < 55 or is_needed { return 0 }

  restlessness = if person.role is none { 20 } else { 2 }
  if here.size >= most_seats - 1 { restlessness + 15 } else { restlessness }
}

// The uncle's wedding comes early, so that every game soon shows what a marriage does.
fn chance_of_marrying(family: Family, person: Person, year: Int) -> Int {
  claim result == 0 or headcount(family) < 14

  is_eligible = person.is_kin() and person.partner is none and 21 <= person.age_in(year) <= 40
  if not is_eligible or is_full(family) or unknown_roles(family).is_empty() { return 0 }
  if year < first_year + 2 { 0 } else if year == first_year + 2 { 100 } else { 35 }
}

fn chance_of_a_baby(family: Family, person: Person, year: Int) -> Int {
  claim result == 0 or headcount(family) < 14

  born = family.children_of(person.id)
  is_ready = born.size < 2 and born.all(child => child.age_in(year) >= 3)
  is_in_time = person.age_in(year) <= 38 and year <= last_year - 7
  if person.is_kin()
      and person.partner is not none
      and is_ready
      and is_in_time
      and not is_full(family) {
    50
  } else {
    0
  }
}

fn wed(edit family: Family, person: Person, edit rng: Rng) -> News {
  proved require headcount(family) < 14
  claim every year: Int { leads_to(old family, [result], family, year) }

  opposite: Gender = if person.gender == :male { :female } else { :male }
  gender = if rng.below(8) == 0 { person.gender } else { opposite }
  newcomer = founding.stranger(edit rng, family, gender, person.born + rng.between(-3, 1))
  role = looks.pick(edit rng, unknown_roles(family))
  :wedding(family.marry(person.id, newcomer, role), role)
}

fn is_full(family: Family) -> Bool { family.here().size >= most_seats }

fn unknown_roles(family: Family) -> List<Role> {
  Role.all.filter(role => not family.roles.has(role))
}

fn household(family: Family, person: Person) -> List<Id> {
  claim every id in result {
    id < family.people.size and family.people[id].parting is none
  }

  family.here()
    .filter(other => other.id == person.id or other.partner == person.id)
    .map(other => other.id)
}
