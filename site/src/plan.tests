import random
import ./chronicle { Chronicle }
import ./founding { first_year }
import ./guests
import ./marlowes { alfie, gus, hugo, mabel, priya, sadie, umar, walt }

fn founders() -> Family {
  var rng = random.new(1)
  founding.found(edit rng)
}

test "a job has one worker, and a worker has one job" {
  var plan = Plan {}
  plan.assign(hugo, :piano)
  plan.assign(gus, :piano)
  expect plan.worker(:piano) == gus and not plan.jobs.has(hugo)
  plan.assign(gus, :dishes)
  expect plan.worker(:piano) is none and plan.worker(:dishes) == gus
}

test "a fitted plan drops what the family can't do" {
  var plan = Plan { teller: sadie }
  plan.assign(priya, :piano)
  plan.assign(umar, :basting)
  plan.assign(hugo, :cards)
  plan.assign(gus, :dishes)
  plan.assign(sadie, :quiz)

  fitted = plan.fitted(founders(), first_year)
  expect fitted.jobs.keys() == [umar] and fitted.teller is none

  a_year_on = plan.fitted(founders(), first_year + 1)
  expect a_year_on.jobs.keys() == [umar, gus, sadie] and a_year_on.teller == sadie
}

test "the seating is kept as people come and go" {
  var family = founders(), rng = random.new(2)
  aunt = family.marry(umar, founding.stranger(edit rng, family, :female, 1940), :cook)
  family.part_with(priya, :died)
  plan = Plan { seating: [sadie, gus, hugo, umar, walt, mabel, alfie, priya] }
  expect plan.fitted(family, first_year).seating
    == [sadie, gus, hugo, umar, aunt, walt, mabel, alfie]
}

test "any plan is fitted to seat everyone once, and is then seated in that order" (plan: Plan) {
  fitted = plan.fitted(founders(), first_year)
  expect fitted.seating.sorted() == [0, 1, 2, 3, 4, 5, 6, 7]
  expect Set.of(fitted.jobs.values()).size == fitted.jobs.size
  expect Set.of(fitted.mentors.values()).size == fitted.mentors.size
  expect fitted.fitted(founders(), first_year) == fitted
  expect guests.seat(founders(), fitted, first_year).map(guest => guest.person.id) == fitted.seating
}

test "every job and the story are open at just the right ages" {
  (job, age) = (Job.all[each(0..15)], each(4, 5, 7, 8, 17, 18, 90))
  var plan = Plan { teller: sadie }
  plan.assign(sadie, job)
  fitted = plan.fitted(founders(), first_year - 4 + age)

  // The last five roles come only with a wedding.
  is_open = match job {
    :basting | :custard | :dishes => age >= 8
    :postcards | :menus | :gravy | :flames | :cards => false
    else => 5 <= age <= 17
  }

  expect fitted.jobs.has(sadie) == is_open
  expect (fitted.teller == sadie) == (age >= 5)
}

test "dinner is served with the seats, jobs and story of the fitted plan" (plan: Plan) {
  fitted = plan.fitted(founders(), first_year)
  seated = Chronicle(1, [plan]).evenings[0].dinner.guests
  expect seated.map(guest => (guest.person.id, guest.job, guest.is_teller))
    == fitted.seating.map(id => (id, fitted.jobs.get(id), fitted.teller == id))
}

test "a pupil has one mentor, and a mentor has one pupil" {
  var plan = Plan {}
  plan.pair(gus, umar)
  plan.pair(hugo, umar)
  expect plan.mentors.keys() == [hugo]
  plan.pair(gus, priya)
  plan.pair(hugo, walt)
  expect plan.mentors.values().sorted() == [priya, walt]
  plan.unpair(gus)
  expect plan.mentors.keys() == [hugo] and plan.mentors.get(hugo) == walt
}

test "a child can have a mentor from 5 to 17" {
  age = each(4, 5, 17, 18)
  var plan = Plan {}
  plan.pair(sadie, umar)
  expect plan.fitted(founders(), first_year - 4 + age).mentors.has(sadie) == (5 <= age <= 17)
}

test "a pair ends when either of them leaves, or the pupil wins any role" {
  var plan = Plan {}, family = founders()
  plan.pair(hugo, umar)
  expect plan.fitted(family, first_year).mentors == plan.mentors

  match each(0..3) {
    0 => family.part_with(umar, :moved_away)
    1 => family.part_with(hugo, :moved_away)
    else => _ = family.grant(hugo, :entertainer)
  }

  expect plan.fitted(family, first_year).mentors.is_empty()
}

test "a mentor is a grown-up with a role" {
  var plan = Plan {}, family = founders()
  plan.pair(gus, hugo)
  expect plan.fitted(family, first_year + 8).mentors.is_empty()
  family.grant(hugo, :entertainer)
  expect plan.fitted(family, first_year + 7).mentors.is_empty()
  expect plan.fitted(family, first_year + 8).mentors == plan.mentors
}

test "damaged pairs are repaired" {
  var plan = Plan {}
  plan.mentors[hugo] = each(umar, hugo, 99)
  plan.mentors[gus] = umar
  plan.mentors[99] = walt
  expect plan.fitted(founders(), first_year).mentors.keys() == [gus]
}
