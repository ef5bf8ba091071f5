// What one person witnessed. Captions are written from a Memory and nothing else, and only this
// file can make one.
import ./chronicle { Chronicle, Evening }
import ./family { Family, Id }
import ./moments { Moment, happened, tells_of_turn }
import ./years

// Besides what they saw, a person knows their own name and who their children are.
pub type Memory {
  pub readonly owner: Id,
  pub readonly name: Text,
  pub readonly children: List<Id>,
  pub readonly moments: List<Moment>,
}

pub fn Memory.new(chronicle: Chronicle, owner: Id) -> Memory {
  require owner < chronicle.family.people.size
  claim result.owner == owner and result.name == chronicle.family.people[owner].name
  claim every id: Id {
    result.children.has(id)
      == (chronicle.family.people.get(id) is some(child) and child.parents.has(owner))
  }

  claim every moment in result.moments {
    any evening in chronicle.evenings {
      was_present(owner, evening, moment) and happened(moment, evening, chronicle.family)
    }
  }

  // Nothing that they were there for is forgotten or repeated, and it's all in the album's order.
  claim result.moments == chronicle.evenings.flat_map(evening => {
    moments.of(evening, chronicle.family).filter(moment => was_present(owner, evening, moment))
  })

  // So it has every turn that was taken in front of them.
  claim every evening in chronicle.evenings { has_turns_seen(result.moments, owner, evening) }

  var seen = List<Moment>()
  for evening in chronicle.evenings { seen.append(witnessed(evening, chronicle.family, owner)) }
  children = chronicle.family.children_of(owner).map(child => child.id)
  Memory { owner, name: chronicle.family.people[owner].name, children, moments: seen }
}

fn witnessed(evening: Evening, family: Family, owner: Id) -> List<Moment> {
  proved require every item in evening.news { years.is_true(item, family, evening.dinner.year) }
  claim every moment in result {
    was_present(owner, evening, moment) and happened(moment, evening, family)
  }

  claim result == moments.of(evening, family).filter(moment => was_present(owner, evening, moment))
  claim has_turns_seen(result, owner, evening)

  guest = evening.dinner.guests.first_where(guest => guest.person.id == owner) else return []
  moments.of(evening, family).filter(moment => guest.place(moment.course) == moment.place)
}

// The person came to that year's dinner, and was in the same room during that course.
spec fn was_present(id: Id, evening: Evening, moment: Moment) -> Bool {
  evening.dinner.year == moment.year and any guest in evening.dinner.guests {
    guest.person.id == id and guest.place(moment.course) == moment.place
  }
}

spec fn has_turns_seen(seen: [Moment], id: Id, evening: Evening) -> Bool {
  every guest in evening.dinner.guests {
    every at, turn in evening.dinner.turns {
      if guest.person.id == id and guest.place(turn.course) == :table {
        any moment in seen { tells_of_turn(moment, evening, at) }
      }
    }
  }
}
