// The family's news, as it's told to the player before a dinner. It isn't part of the album.
import ./chronicle { Chronicle }
import ./family { Family, Id }
import ./roles { Role }
import ./room { leaves }
import ./wording { listed }
import ./years { News }

// `opened` is a role that the news has made room for.
pub data Item { key text: Text, opened: Role? = none }

pub fn items(chronicle: Chronicle) -> List<Item> {
  (family, year) = (chronicle.family, chronicle.year())
  var found = chronicle.news.map(news => item(family, year, news))

  for person in chronicle.newly_grown() {
    found.push(Item { text: "{person.name} is grown up now, with attention to give." })
  }

  if chronicle.evenings.last() is some(last)
      and leaves(family.here().size) > leaves(last.dinner.guests.size) {
    found.push(Item { text: "It's time for another leaf in the table." })
  }

  found
}

fn item(family: Family, year: Int, news: News) -> Item {
  match news {
    :wedding(id, role) => {
      newcomer = family.people[id]
      partner = family.people[newcomer.partner else panic("a wedding takes two")]
      Item { text: "{partner.name} has married {newcomer.name}.", opened: role }
    }
    :birth(id) => Item {
      text: "{names(family, family.people[id].parents)} have a new baby, {family.people[id].name}.",
    }
    :parting(id, parting) => {
      person = family.people[id]
      how = match parting {
        :died => "has died, aged {person.age_in(year)}"
        :moved_away => "has moved far away"
      }

      Item { text: "{person.name} {how}.", opened: person.role }
    }
  }
}

fn names(family: Family, ids: [Id]) -> Text { listed(ids.map(id => copy family.people[id].name)) }
