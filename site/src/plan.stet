// The player's decisions for a dinner: the seating, the jobs, who's asked for a story, and the
// mentors.
import json { Json }
import ./family { Family, Id, Person, age_of_adulthood }
import ./roles { Job }

// A younger child is in bed before the story, and is too small for a job.
pub const age_of_staying_up = 5
pub const age_of_chores = 8

// `mentors` has each pupil's mentor.
pub data Plan {
  seating: List<Id> = [],
  jobs: Map<Id, Job> = Map(),
  teller: Id? = none,
  mentors: Map<Id, Id> = Map(),
}

pub Plan is Json

pub fn can_do(job: Job, age: Int, family: Family) -> Bool {
  role = job.role else return age >= age_of_chores
  family.roles.has(role) and age_of_staying_up <= age < age_of_adulthood
}

pub fn can_be_pupil(person: Person, year: Int) -> Bool {
  person.is_here()
    and person.role is none
    and age_of_staying_up <= person.age_in(year) < age_of_adulthood
}

pub fn can_be_mentor(person: Person, year: Int) -> Bool {
  person.is_here() and person.role is not none and person.age_in(year) >= age_of_adulthood
}

pub fn Plan.worker(self, job: Job) -> Id? {
  for id, theirs in @jobs {
    if theirs == job { return id }
  }

  none
}

// Gives someone a job in place of their own, and takes it from whoever had it.
pub fn Plan.assign(edit self, id: Id, job: Job) {
  claim every other, theirs in @jobs { (theirs == job) == (other == id) }
  claim @jobs.has(id)

  @cancel(job)
  @jobs[id] = job
}

pub fn Plan.cancel(edit self, job: Job) { @jobs.retain((_, theirs) => theirs != job) }

pub fn Plan.excuse(edit self, id: Id) { @jobs.retain((other, _) => other != id) }

// Gives a pupil a mentor in place of their own, and takes that mentor from whoever had them.
pub fn Plan.pair(edit self, pupil: Id, mentor: Id) {
  claim every other, theirs in @mentors { (theirs == mentor) == (other == pupil) }
  claim @mentors.has(pupil)

  @mentors.retain((_, theirs) => theirs != mentor)
  @mentors[pupil] = mentor
}

pub fn Plan.unpair(edit self, pupil: Id) { @mentors.retain((other, _) => other != pupil) }

// Makes any plan fit the family as it is this year, changing as little as it can. That carries last
// year's plan forward, and also repairs one that was damaged in storage.
pub fn Plan.fitted(self, family: Family, year: Int) -> Plan {
  claim every id, job in result.jobs {
    id < family.people.size and @jobs.get(id) == job and suits(job, year - family.people[id].born)
  }

  claim if result.teller is some(id) {
    id < family.people.size and @teller == id and year - family.people[id].born >= 5
  }

  claim every pupil, mentor in result.mentors {
    @mentors.get(pupil) == mentor and is_fit_pair(family, year, pupil, mentor)
  }

  // No mentor has two pupils.
  claim every a, first in result.mentors {
    every b, second in result.mentors { a == b or first != second }
  }

  var fitted = Plan {}
  for id in @seating {
    is_here = family.people.get(id)?.is_here() else false
    if is_here and not fitted.seating.has(id) { fitted.seating.push(id) }
  }

  for person in family.here() {
    // The jobs that are kept so far were all asked for, and suit their workers.
    invariant every id, job in fitted.jobs {
      id < family.people.size and @jobs.get(id) == job and suits(job, year - family.people[id].born)
    }

    if not fitted.seating.has(person.id) { seat_newcomer(edit fitted.seating, person) }

    age = person.age_in(year)
    if @jobs.get(person.id) is some(job) and can_do(job, age, family) {
      fitted.assign(person.id, job)
    }

    if @teller == person.id and age >= age_of_staying_up { fitted.teller = person.id }

    if @mentors.get(person.id) is some(id) and family.people.get(id) is some(mentor) {
      if can_be_pupil(person, year) and can_be_mentor(mentor, year) { fitted.pair(person.id, id) }
    }
  }

  fitted
}

// A chore can be done from the age of 8, and any other job from 5 to 17.
pub spec fn suits(job: Job, age: Int) -> Bool {
  if job.role is none { age >= 8 } else { 5 <= age <= 17 }
}

// A pupil is a child of 5 to 17 without a role, and a mentor is a grown-up with one.
pub spec fn is_fit_pair(family: Family, year: Int, pupil: Id, mentor: Id) -> Bool {
  child = family.people.get(pupil) else return false
  elder = family.people.get(mentor) else return false
  child.parting is none
    and child.role is none
    and 5 <= year - child.born <= 17
    and elder.parting is none
    and elder.role is not none
    and year - elder.born >= 18
}

// A newcomer sits beside a partner or a parent.
fn seat_newcomer(edit seating: List<Id>, person: Person) {
  beside = seating.find_where(id => person.partner == id or person.parents.has(id))
  seating.insert(beside.map(seat => seat + 1) else seating.size, person.id)
}
