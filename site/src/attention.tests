import ./sample { adult, child }
import ./turns { turns_of }

// The tokens that each seat wins.
fn winnings(guests: [Guest]) -> List<Int> {
  evening = turns_of(guests)
  gifts = share(guests, evening)
  List.filled_by(guests.size, seat => gifts.count(gift => evening[gift.turn].seat == seat))
}

test "an uncle who's the joker gets the laughs, unless he's in the kitchen" {
  (gran, ray, tom) = (adult(0, "Gran"), adult(1, "Ray", role: :joker), child(2, "Tom", :joker))
  expect winnings([tom, gran, ray]) == [0, 0, 3]
  expect winnings([tom, gran, Guest { ..ray, job: :basting }]) == [3, 0, 0]
  expect winnings([tom, gran, Guest { ..ray, job: :dishes }]) == [0, 0, 3]
}

test "the sibling who's ahead in a role upstages the other, and level ones share" {
  (gran, tom) = (adult(0, "Gran"), child(1, "Tom", :rebel, won: 2))
  expect winnings([tom, gran, child(2, "Ida", :rebel, won: 3)]) == [0, 0, 3]
  expect winnings([tom, gran, child(2, "Ida", :rebel, won: 2)]).sorted() == [0, 1, 2]
  expect winnings([tom, gran, child(2, "Ida", :helper, won: 9)]).sorted() == [0, 1, 2]
}

test "a child is heard three seats away, and a shy one only next door" {
  adults = List.filled_by(5, id => adult(id + 1, "Aunt {id}"))
  expect winnings([child(0, "Tom", :rebel)] + adults)[0] == 9
  expect winnings([child(0, "Ida", :rebel, is_shy: true)] + adults)[0] == 3
}

test "a job or the story carries even a shy child to the whole table" {
  adults = List.filled_by(5, id => adult(id + 1, "Aunt {id}"))
  ida = child(0, "Ida", :entertainer, is_shy: true)
  expect winnings([Guest { ..ida, job: :piano }] + adults)[0] == 15
  expect winnings([Guest { ..ida, is_teller: true }] + adults)[0] == 15
}

test "a soft spot tips an adult's tokens" {
  (tom, ida) = (child(1, "Tom", :rebel), child(2, "Ida", :helper))
  expect winnings([tom, adult(0, "Gran", soft_spot: :rebel), ida]) == [2, 0, 1]
  expect winnings([tom, adult(0, "Gran", soft_spot: :helper), ida]) == [1, 0, 2]
}

test "a job adds a turn, unless it's what the child meant to try anyway" {
  tom = child(0, "Tom", :rebel)
  expect turns_of([Guest { ..tom, job: :piano }]).map(turn => turn.role) == [:rebel, :entertainer]
  expect turns_of([Guest { ..tom, job: :debate }]).map(turn => turn.cue) == [:job]
  expect turns_of([Guest { ..tom, job: :custard }]).is_empty()
}

test "a mentor's first token goes to the pupil, and counts as one that they'd picked" {
  ray = adult(1, "Ray", role: :joker, soft_spot: :helper)
  tom = Guest { ..child(0, "Tom", :joker), mentor: 1 }
  (ida, eve) = (child(2, "Ida", :helper), child(3, "Eve", :rebel))
  expect winnings([tom, ray]) == [3, 0]
  expect winnings([tom, ray, ida]) == [1, 0, 2]

  // Having had a token, Tom's turn is less interesting than either of Eve's.
  expect winnings([tom, adult(1, "Ray", role: :joker), Guest { ..eve, is_teller: true }])
    == [1, 0, 2]
}

test "a coached turn isn't upstaged by a child who's further along" {
  tom = Guest { ..child(0, "Tom", :joker), mentor: 1 }
  expect turns_of([tom, adult(1, "Ray", role: :joker), child(2, "Ida", :joker, won: 9)])
      .map(turn => (turn.seat, turn.upstaged_by))
    == [(2, 1), (0, none)]
}

test "the two ends of the table aren't side by side" {
  tom = Guest { ..child(0, "Tom", :joker), mentor: 1 }
  expect winnings([tom, adult(2, "Gran"), adult(1, "Ray", role: :joker)]) == [0, 0, 3]
}

test "each of two mentors gives the first token to their own pupil" {
  tom = Guest { ..child(0, "Tom", :joker), mentor: 1 }
  ida = Guest { ..child(3, "Ida", :rebel), mentor: 2 }
  diners: List<Guest> = [tom, adult(1, "Ray", role: :joker), adult(2, "Gran", role: :rebel), ida]
  gifts = share(diners, turns_of(diners))
  expect [1, 2].map(seat => gifts.first_where(gift => gift.from == seat)?.turn) == [0, 1]
}
