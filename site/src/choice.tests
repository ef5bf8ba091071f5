const known: List<Role> = [:joker, :scholar, :entertainer]

fn born_joker() -> Leanings {
  var leanings = Leanings()
  leanings[:joker] = 4
  leanings[:scholar] = 2
  leanings
}

fn tries(role: Role, tokens: [Size]) -> List<Attempt> {
  tokens.map(count => Attempt { year: 1964, role, tokens: count })
}

test "a child who's ignored moves on to the next leaning, and then to anything new" {
  expect choose(born_joker(), [], known) == :joker
  expect choose(born_joker(), tries(:joker, [0]), known) == :scholar
  expect choose(born_joker(), tries(:joker, [0, 0]) + tries(:scholar, [0]), known) == :entertainer
}

test "one good evening outweighs the strongest leaning, and a middling one doesn't" {
  expect choose(born_joker(), tries(:entertainer, [4]), known) == :entertainer
  expect choose(born_joker(), tries(:entertainer, [3]), known) == :joker
}

test "only the last three tries of a role are remembered" {
  expect appeal(born_joker(), tries(:joker, [9, 0, 1, 2]), :joker) == 4 - 3 - 1 + 1
  expect appeal(born_joker(), tries(:joker, [9]) + tries(:scholar, [0, 0, 0]), :joker) == 4 + 15
}

test "a leaning for a role that the family doesn't know yet has to wait" {
  expect choose(born_joker(), [], [:scholar, :entertainer]) == :scholar
}

test "a tie goes to the first role" { expect choose(Leanings(), [], known) == :joker }
