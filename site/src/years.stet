// What happens to a family between dinners: weddings, births, moves and deaths.
import random { Rng }
import ./family { Family, Id, Parting, Person, age_of_adulthood, is_same_person }
import ./founding { first_year }
import ./looks { Gender }
import ./roles { Role }

// The family has one roll of film, and takes one photograph a year.
pub const exposures = 36
pub const last_year = first_year + exposures - 1

pub const most_seats = 14
const fewest_seats = 7

// A wedding names the newcomer, and the role that comes with them.
pub type News = wedding(newcomer: Id, role: Role) | birth(Id) | parting(Id, Parting)

// Brings the family up to the dinner of `year`.
pub fn pass(edit family: Family, year: Int, edit rng: Rng) -> List<News> {
  claim is_undisturbed(old family, family)

  var news = List<News>()
  for id in 0..family.people.size {
    invariant is_undisturbed(old family, family)

    person = copy family.people[id]
    if not person.is_here() { continue }

    if rng.below(100) < chance_of_dying(person.age_in(year)) {
      family.part_with(id, :died)
      news.push(:parting(id, :died))
    } else if rng.below(100) < chance_of_moving(family, person, year) {
      for leaver in household(family, person) {
        family.part_with(leaver, :moved_away)
        news.push(:parting(leaver, :moved_away))
      }
    } else if rng.below(100) < chance_of_marrying(family, person, year) {
      news.push(wed(edit family, person, edit rng))
    } else if rng.below(100) < chance_of_a_baby(family, person, year) {
      partner = person.partner else panic("only a couple has a baby")
      gender = founding.any_gender(edit rng)
      news.push(
        :birth(family.add(founding.child_of(edit rng, family, (id, partner), gender, year)))
      )
    }
  }

  news
}

// Nobody's leanings, past or role has changed, and a newcomer has no past.
pub spec fn is_undisturbed(before: Family, after: Family) -> Bool {
  before.people.size <= after.people.size and every id in 0..after.people.size {
    now = after.people[id]
    if id < before.people.size {
      then = before.people[id]
      is_same_person(then, now) and now.attempts == then.attempts and now.role == then.role
    } else {
      now.attempts.is_empty() and now.role is none
    }
  }
}

// The chances are in percent. A couple's are counted once, for the one who was born into the
// family.
fn chance_of_dying(age: Int) -> Int { max(0, 5 * (age - 75)) }

// Someone who grew up without a role has less to come back for. Nobody leaves a child behind, or
// leaves the table without a next generation.
fn chance_of_moving(family: Family, person: Person, year: Int) -> Int {
  (here, age) = (family.here(), person.age_in(year))
  has_young_child =
    family.children_of(person.id).any(child => child.age_in(year) < age_of_adulthood)
  heirs = here.count(other => other.id != person.id and is_kin(other) and other.age_in(year) < 30)
  is_needed = has_young_child or heirs < 3 or here.size - 2 < fewest_seats
  if not is_kin(person) or age <= age_of_adulthood or 28 < age < 55 or is_needed { return 0 }

  restlessness = if person.role is none { 20 } else { 2 }
  if here.size >= most_seats - 1 { restlessness + 15 } else { restlessness }
}

// The uncle's wedding comes early, so that every game soon shows what a marriage does.
fn chance_of_marrying(family: Family, person: Person, year: Int) -> Int {
  is_eligible = is_kin(person) and person.partner is none and 21 <= person.age_in(year) <= 40
  if not is_eligible or is_full(family) or unknown_roles(family).is_empty() { return 0 }
  if year < first_year + 2 { 0 } else if year == first_year + 2 { 100 } else { 35 }
}

fn chance_of_a_baby(family: Family, person: Person, year: Int) -> Int {
  born = family.children_of(person.id)
  is_ready = born.size < 2 and born.all(child => child.age_in(year) >= 3)
  is_in_time = person.age_in(year) <= 38 and year <= last_year - 7
  if is_kin(person)
      and person.partner is not none
      and is_ready
      and is_in_time
      and not is_full(family) {
    50
  } else {
    0
  }
}

fn wed(edit family: Family, person: Person, edit rng: Rng) -> News {
  opposite: Gender = if person.gender == :male { :female } else { :male }
  gender = if rng.below(8) == 0 { person.gender } else { opposite }
  newcomer = founding.stranger(edit rng, family, gender, person.born + rng.between(-3, 1))
  role = looks.pick(edit rng, unknown_roles(family))
  :wedding(family.marry(person.id, newcomer, role), role)
}

fn is_kin(person: Person) -> Bool { not person.parents.is_empty() }

fn is_full(family: Family) -> Bool { family.here().size >= most_seats }

fn unknown_roles(family: Family) -> List<Role> {
  Role.all.filter(role => not family.roles.has(role))
}

fn household(family: Family, person: Person) -> List<Id> {
  family.here()
    .filter(other => other.id == person.id or other.partner == person.id)
    .map(other => other.id)
}
