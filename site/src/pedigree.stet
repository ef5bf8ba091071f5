// Lays a family out as a tree, with partners side by side and their children beneath them.
import ./family { Family, Id, Person }

// Each person is two columns wide, and `column` is their middle. That lets a couple be centered
// over any number of children.
pub data Spot { key id: Id, column: Int, generation: Int }

// The spots are in order of id. The first person in the family is its founder.
pub fn lay_out(family: Family) -> List<Spot> {
  var spots = List<Spot>()
  if family.people.first() is some(founder) { place(family, founder, 0, 0, edit spots) }
  spots.sorted_by(spot => spot.id)
}

fn place(family: Family, person: Person, left: Int, generation: Int, edit spots: List<Spot>) {
  middle = left + width(family, person) / 2
  if person.partner is some(partner) {
    spots.push(Spot { id: person.id, column: middle - 1, generation })
    spots.push(Spot { id: partner, column: middle + 1, generation })
  } else {
    spots.push(Spot { id: person.id, column: middle, generation })
  }

  children = family.children_of(person.id)
  var next = middle - children.sum(child => width(family, child)) / 2
  for child in children {
    place(family, child, next, generation + 1, edit spots)
    next += width(family, child)
  }
}

fn width(family: Family, person: Person) -> Int {
  own = if person.partner is none { 2 } else { 4 }
  max(own, family.children_of(person.id).sum(child => width(family, child)))
}
