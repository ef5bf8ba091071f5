import random
import ./chronicle { Chronicle }
import ./founding { first_year }
import ./guests

const grandmother = 0
const father = 3
const uncle = 4
const eldest = 5
const middle = 6
const youngest = 7

fn founders() -> Family {
  var rng = random.new(1)
  founding.found(edit rng)
}

test "a job has one worker, and a worker has one job" {
  var plan = Plan {}
  plan.assign(eldest, :piano)
  plan.assign(middle, :piano)
  expect plan.worker(:piano) == middle and not plan.jobs.has(eldest)
  plan.assign(middle, :dishes)
  expect plan.worker(:piano) is none and plan.worker(:dishes) == middle
}

test "a fitted plan drops what the family can't do" {
  var plan = Plan { teller: youngest }
  plan.assign(grandmother, :piano)
  plan.assign(uncle, :basting)
  plan.assign(eldest, :cards)
  plan.assign(middle, :dishes)
  plan.assign(youngest, :quiz)

  fitted = plan.fitted(founders(), first_year)
  expect fitted.jobs.keys() == [uncle] and fitted.teller is none

  a_year_on = plan.fitted(founders(), first_year + 1)
  expect a_year_on.jobs.keys() == [uncle, middle, youngest] and a_year_on.teller == youngest
}

test "the seating is kept as people come and go" {
  var family = founders(), rng = random.new(2)
  aunt = family.marry(uncle, founding.stranger(edit rng, family, :female, 1940), :cook)
  family.part_with(grandmother, :died)
  plan = Plan { seating: [7, 6, 5, 4, 3, 2, 1, 0] }
  expect plan.fitted(family, first_year).seating == [7, 6, 5, 4, aunt, 3, 2, 1]
}

test "any plan is fitted to seat everyone once, and is then seated in that order" (plan: Plan) {
  fitted = plan.fitted(founders(), first_year)
  expect fitted.seating.sorted() == [0, 1, 2, 3, 4, 5, 6, 7]
  expect Set.of(fitted.jobs.values()).size == fitted.jobs.size
  expect Set.of(fitted.mentors.values()).size == fitted.mentors.size
  expect fitted.fitted(founders(), first_year) == fitted
  expect guests.seat(founders(), fitted, first_year).map(guest => guest.person.id) == fitted.seating
}

test "every job and the story are open at just the right ages" {
  (job, age) = (Job.all[each(0..15)], each(4, 5, 7, 8, 17, 18, 90))
  var plan = Plan { teller: youngest }
  plan.assign(youngest, job)
  fitted = plan.fitted(founders(), first_year - 4 + age)

  // The last five roles come only with a wedding.
  is_open = match job {
    :basting | :custard | :dishes => age >= 8
    :postcards | :menus | :gravy | :flames | :cards => false
    else => 5 <= age <= 17
  }

  expect fitted.jobs.has(youngest) == is_open
  expect (fitted.teller == youngest) == (age >= 5)
}

test "dinner is served with the seats, jobs and story of the fitted plan" (plan: Plan) {
  fitted = plan.fitted(founders(), first_year)
  seated = Chronicle(1, [plan]).evenings[0].dinner.guests
  expect seated.map(guest => (guest.person.id, guest.job, guest.is_teller))
    == fitted.seating.map(id => (id, fitted.jobs.get(id), fitted.teller == id))
}

test "a pupil has one mentor, and a mentor has one pupil" {
  var plan = Plan {}
  plan.pair(middle, uncle)
  plan.pair(eldest, uncle)
  expect plan.mentors.keys() == [eldest]
  plan.pair(middle, grandmother)
  plan.pair(eldest, father)
  expect plan.mentors.values().sorted() == [grandmother, father]
  plan.unpair(middle)
  expect plan.mentors.keys() == [eldest] and plan.mentors.get(eldest) == father
}

test "a child can have a mentor from 5 to 17" {
  age = each(4, 5, 17, 18)
  var plan = Plan {}
  plan.pair(youngest, uncle)
  expect plan.fitted(founders(), first_year - 4 + age).mentors.has(youngest) == (5 <= age <= 17)
}

test "a pair ends when either of them leaves, or the pupil wins any role" {
  var plan = Plan {}, family = founders()
  plan.pair(eldest, uncle)
  expect plan.fitted(family, first_year).mentors == plan.mentors

  match each(0..3) {
    0 => family.part_with(uncle, :moved_away)
    1 => family.part_with(eldest, :moved_away)
    else => _ = family.grant(eldest, :entertainer)
  }

  expect plan.fitted(family, first_year).mentors.is_empty()
}

test "a mentor is a grown-up with a role" {
  var plan = Plan {}, family = founders()
  plan.pair(middle, eldest)
  expect plan.fitted(family, first_year + 8).mentors.is_empty()
  family.grant(eldest, :entertainer)
  expect plan.fitted(family, first_year + 7).mentors.is_empty()
  expect plan.fitted(family, first_year + 8).mentors == plan.mentors
}

test "damaged pairs are repaired" {
  var plan = Plan {}
  plan.mentors[eldest] = each(uncle, eldest, 99)
  plan.mentors[middle] = uncle
  plan.mentors[99] = father
  expect plan.fitted(founders(), first_year).mentors.keys() == [middle]
}
