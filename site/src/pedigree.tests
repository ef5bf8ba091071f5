import ./chronicle { Chronicle }
import ./sample { played }

test "the founders are centered over their children" {
  spots = lay_out(Chronicle(1).family)
  expect spots.map(spot => spot.column) == [3, 5, 2, 4, 7, 1, 3, 5]
  expect spots.map(spot => spot.generation) == [0, 0, 1, 1, 1, 2, 2, 2]
}

test "everyone has a spot of their own, one row below their parents" {
  family = played(:carelessly, u32(each(0..20))).family
  spots = lay_out(family)
  expect spots.map(spot => spot.id) == family.people.map(person => person.id)
  for spot in spots {
    expect spots.count(
      it => it.generation == spot.generation and (it.column - spot.column).abs() < 2
    ) == 1
    expect family.people[spot.id].parents.all(id => spots[id].generation == spot.generation - 1)
  }
}
