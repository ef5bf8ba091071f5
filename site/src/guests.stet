// The family as it sits down to one dinner, and where each of them is during each course.
import ./choice
import ./family { Family, Id, Person, age_of_adulthood, age_of_first_turn }
import ./plan { Plan, age_of_staying_up }
import ./roles { Course, Job, Role }

// Seats are counted from the left end of the table.
pub type Seat = Size

pub type Place = table | kitchen | bed

// `intent` is the role that the guest means to play tonight.
pub data Guest {
  person: Person,
  age: Int,
  intent: Role?,
  job: Job? = none,
  is_teller: Bool = false,
  mentor: Id? = none,
}

pub fn Guest.is_adult(self) -> Bool { @age >= age_of_adulthood }

pub fn Guest.is_baby(self) -> Bool { @age < age_of_first_turn }

pub fn Guest.is_child(self) -> Bool { not @is_baby() and not @is_adult() }

// Shyness wears off once a child has a role to play.
pub fn Guest.is_shy(self) -> Bool { @person.is_shy and @person.role is none and @is_child() }

// The number that a lesson from this mentor would have tonight.
pub fn Guest.next_lesson(self, mentor: Guest) -> Int { @person.lessons_from(mentor.person.id) + 1 }

pub fn Guest.place(self, course: Course) -> Place {
  spec is_working = @job is some(job) and job.role is none and job.course == course
  spec is_asleep = (course == :story and @age < 5) or (course == :pudding and @age < 3)
  claim (result == :table) == not (is_working or is_asleep)
  claim (result == :kitchen) == is_working

  if @job is some(job) and job.is_chore() and job.course == course { return :kitchen }
  match course {
    :pudding if @is_baby() => :bed
    :story if @age < age_of_staying_up => :bed
    else => :table
  }
}

pub fn Guest.is_at_table(self, course: Course) -> Bool { @place(course) == :table }

// Everyone who's still with the family gets one seat, whatever the plan says.
pub fn seat(family: Family, plan: Plan, year: Int) -> List<Guest> {
  claim every a in 0..result.size {
    every b in 0..a { result[a].person.id != result[b].person.id }
  }

  claim every person in family.people {
    person.is_here() == result.any(guest => guest.person.id == person.id)
  }

  // Nothing in the plan has any say in what a child means to try.
  claim every guest in result {
    not guest.is_child()
      or guest.intent == choice.choose(guest.person.leanings, guest.person.attempts, family.roles)
  }

  claim is_seated_from(result, family, year)
  claim result.size == family.people.count(person => person.parting is none)
  claim every guest in result {
    guest.job == plan.jobs.get(guest.person.id)
      and guest.is_teller == (plan.teller == guest.person.id)
      and guest.mentor == plan.mentors.get(guest.person.id)
  }

  var guests = List<Guest>()
  for at, person in family.people {
    invariant every guest in guests { guest.person.id < at and is_true_to(guest, family, year) }

    if person.is_here() { guests.push(arrive(person, family.roles, plan, year)) }
  }

  guests.sort_by(guest => plan.seating.find(guest.person.id) else plan.seating.size)
  guests
}

// These guests are the people who are still with the family, each just as the family knows them.
pub spec fn is_seated_from(guests: [Guest], family: Family, year: Int) -> Bool {
  (every guest in guests { is_true_to(guest, family, year) }) and every person in family.people {
    person.parting is not none or any guest in guests { guest.person.id == person.id }
  }
}

pub spec fn is_true_to(guest: Guest, family: Family, year: Int) -> Bool {
  person = family.people.get(guest.person.id) else return false
  identical(guest.person, person)
    and person.parting is none
    and guest.age == year - person.born
    and if 3 <= guest.age < 18 {
      guest.intent == choice.choose(person.leanings, person.attempts, family.roles)
    } else {
      guest.intent == person.role
    }
}

// A child chooses afresh each year, while an adult is set in their ways.
fn arrive(person: Person, roles: [Role], plan: Plan, year: Int) -> Guest {
  require not roles.is_empty()
  claim identical(result.person, person) and result.age == year - person.born

  var guest = Guest {
    person,
    age: person.age_in(year),
    intent: person.role,
    job: plan.jobs.get(person.id),
    is_teller: plan.teller == person.id,
    mentor: plan.mentors.get(person.id),
  }

  if guest.is_child() {
    guest.intent = choice.choose(person.leanings, person.attempts, roles)
  }

  guest
}
