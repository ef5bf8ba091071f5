import ./sample { played }

test "a portrait has each person's crown as it was after dinner, and every token that was given" {
  chronicle = played(each(:busily, :with_mentors), u32(each(0..6)))
  for at, evening in chronicle.evenings {
    (dinner, picture) = (evening.dinner, portrait(evening))
    expect picture.poses.map(pose => pose.guest) == dinner.guests

    // Whoever doesn't come to another dinner keeps the role that they left this one with.
    next = chronicle.evenings.get(at + 1)?.dinner.guests else []
    for pose in picture.poses {
      id = pose.guest.person.id
      later =
        next.first_where(guest => guest.person.id == id)?.person else chronicle.family.people[id]
      expect pose.crown == later.role
    }

    expect picture.tokens.map(token => (token.from, token.held?.0 else -1)).sorted()
      == dinner.gifts.map(gift => (gift.from, Int(dinner.turns[gift.turn].seat))).sorted()
  }
}
