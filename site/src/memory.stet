// What one person witnessed. Captions are written from a Memory and nothing else, and only this
// file can make one.
import ./chronicle { Chronicle, Evening }
import ./family { Family, Id }
import ./moments { Moment }

pub type Memory { pub readonly owner: Id, pub readonly moments: List<Moment> }

pub fn Memory.new(chronicle: Chronicle, owner: Id) -> Memory {
  claim result.owner == owner
  claim every moment in result.moments {
    any evening in chronicle.evenings { was_present(owner, evening, moment) }
  }

  var seen = List<Moment>()
  for evening in chronicle.evenings { seen.append(witnessed(evening, chronicle.family, owner)) }
  Memory { owner, moments: seen }
}

fn witnessed(evening: Evening, family: Family, owner: Id) -> List<Moment> {
  claim every moment in result { was_present(owner, evening, moment) }

  guest = evening.dinner.guests.first_where(guest => guest.person.id == owner) else return []
  moments.of(evening, family).filter(moment => guest.place(moment.course) == moment.place)
}

// The person came to that year's dinner, and was in the same room during that course.
spec fn was_present(id: Id, evening: Evening, moment: Moment) -> Bool {
  evening.dinner.year == moment.year and any guest in evening.dinner.guests {
    guest.person.id == id and guest.place(moment.course) == moment.place
  }
}
