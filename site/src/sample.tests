// Small tables for tests, whose outcomes can be worked out by hand.
import random
import ./choice { Attempt }
import ./family { Family, Id, Person }
import ./founding
import ./guests { Guest }
import ./roles { Role }

fn person(id: Id, name: Str, age: Int) -> Person {
  var rng = random.new(id)
  someone = founding.stranger(edit rng, Family(), :female, founding.first_year - age)
  Person { ..someone, id, name, soft_spot: :magician }
}

pub fn adult(id: Id, name: Str, role: Role? = none, soft_spot: Role = :magician) -> Guest {
  Guest { person: Person { ..person(id, name, 42), role, soft_spot }, age: 42, intent: role }
}

// `won` is how many tokens the child has already won for the role that they mean to try.
pub fn child(id: Id, name: Str, intent: Role, won: Size = 0, is_shy: Bool = false) -> Guest {
  var guest = Guest { person: Person { ..person(id, name, 9), is_shy }, age: 9, intent }
  if won > 0 {
    guest.person.attempts.push(Attempt { year: 1963, role: intent, tokens: won })
  }

  guest
}
