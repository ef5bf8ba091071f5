// The player's three decisions for a dinner: the seating, the jobs and who's asked for a story.
import json { Json }
import ./family { Family, Id, Person, age_of_adulthood }
import ./roles { Job }

// A younger child is in bed before the story, and is too small for a job.
pub const age_of_staying_up = 5
pub const age_of_chores = 8

pub data Plan { seating: List<Id> = [], jobs: Map<Id, Job> = Map(), teller: Id? = none }
pub Plan is Json

pub fn can_do(job: Job, age: Int, family: Family) -> Bool {
  role = job.role else return age >= age_of_chores
  family.roles.has(role) and age_of_staying_up <= age < age_of_adulthood
}

pub fn Plan.worker(self, job: Job) -> Id? {
  for id, theirs in @jobs {
    if theirs == job { return id }
  }

  none
}

// Gives someone a job in place of their own, and takes it from whoever had it.
pub fn Plan.assign(edit self, id: Id, job: Job) {
  claim every other, theirs in @jobs { (theirs == job) == (other == id) }
  claim @jobs.has(id)

  @cancel(job)
  @jobs[id] = job
}

pub fn Plan.cancel(edit self, job: Job) { @jobs.retain((_, theirs) => theirs != job) }

pub fn Plan.excuse(edit self, id: Id) { @jobs.retain((other, _) => other != id) }

// Makes any plan fit the family as it is this year, changing as little as it can. That carries last
// year's plan forward, and also repairs one that was damaged in storage.
pub fn Plan.fitted(self, family: Family, year: Int) -> Plan {
  claim every id, job in result.jobs {
    id < family.people.size and @jobs.get(id) == job and suits(job, year - family.people[id].born)
  }

  claim if result.teller is some(id) {
    id < family.people.size and @teller == id and year - family.people[id].born >= 5
  }

  var fitted = Plan {}
  for id in @seating {
    is_here = family.people.get(id)?.is_here() else false
    if is_here and not fitted.seating.has(id) { fitted.seating.push(id) }
  }

  for person in family.here() {
    if not fitted.seating.has(person.id) { seat_newcomer(edit fitted.seating, person) }

    age = person.age_in(year)
    if @jobs.get(person.id) is some(job) and can_do(job, age, family) {
      fitted.assign(person.id, job)
    }

    if @teller == person.id and age >= age_of_staying_up { fitted.teller = person.id }
  }

  fitted
}

// A chore can be done from the age of 8, and any other job from 5 to 17.
pub spec fn suits(job: Job, age: Int) -> Bool {
  if job.role is none { age >= 8 } else { 5 <= age <= 17 }
}

// A newcomer sits beside a partner or a parent.
fn seat_newcomer(edit seating: List<Id>, person: Person) {
  beside = seating.find_where(id => person.partner == id or person.parents.has(id))
  seating.insert(beside.map(seat => seat + 1) else seating.size, person.id)
}
