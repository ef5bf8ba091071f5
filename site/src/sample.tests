// Guests for small tables whose outcomes can be worked out by hand, and whole games played at
// random.
import random
import ./choice { Attempt }
import ./chronicle { Chronicle }
import ./family { Family, Id, Person }
import ./founding
import ./guests { Guest }
import ./plan { Plan }
import ./roles { Job, Role }

fn person(id: Id, name: Str, age: Int) -> Person {
  var rng = random.new(id)
  someone = founding.stranger(edit rng, Family(), :female, founding.first_year - age)
  Person { ..someone, id, name, soft_spot: :magician }
}

pub fn adult(id: Id, name: Str, role: Role? = none, soft_spot: Role = :magician) -> Guest {
  Guest { person: Person { ..person(id, name, 42), role, soft_spot }, age: 42, intent: role }
}

// `won` is how many tokens the child has already won for the role that they mean to try.
pub fn child(id: Id, name: Str, intent: Role, won: Size = 0, is_shy: Bool = false) -> Guest {
  var guest = Guest { person: Person { ..person(id, name, 9), is_shy }, age: 9, intent }
  if won > 0 {
    guest.person.attempts.push(Attempt { year: 1963, role: intent, tokens: won })
  }

  guest
}

// A plan that scatters the seats and jobs, and that often asks for the impossible. The answers in
// replay.tests depend on these plans.
fn careless_plan(edit rng: random.Rng, family: Family) -> Plan {
  var plan = Plan { seating: family.people.map(person => person.id), teller: rng.below(20) }
  rng.shuffle(edit plan.seating)
  for job in rng.sample(Job.all, 6) { plan.assign(rng.below(family.people.size), job) }
  plan
}

pub fn played_carelessly(seed: u32) -> Chronicle {
  var chronicle = Chronicle(seed), rng = random.new(seed)
  while not chronicle.is_finished() { chronicle.serve(careless_plan(edit rng, chronicle.family)) }
  chronicle
}
