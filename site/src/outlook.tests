import ./sample { adult, child, is_in_room, played }

test "past the fifth lesson, a card gives just the number" {
  (had, text) = each((4, "Lesson 5 of 5"), (5, "Lesson 6"))
  var tom = Guest { ..child(0, "Tom", :joker), mentor: 1 }
  tom.person.lessons = List.filled(had, 1)
  expect lesson([tom, adult(1, "Ray", role: :joker)], 0)?.text == text
}

test "in whole games, a card foretells just the lessons that are had, and its reasons are true" {
  chronicle = played(:with_mentors, u32(each(0..12)))
  var counts = Map<(Size, Size), Int>()
  for evening in chronicle.evenings {
    diners = evening.dinner.guests
    for seat, pupil in diners {
      text = lesson(diners, seat)?.text else ""
      at = diners.find_where(guest => guest.person.id == pupil.mentor) else {
        expect text == ""
        continue
      }

      mentor = diners[at]
      role = mentor.person.role else panic("a mentor has a role")
      if evening.dinner.turns.any(turn => turn.seat == seat and turn.coached_by is not none) {
        edit count = counts.get_or_insert((pupil.person.id, mentor.person.id), 0)
        count += 1
        expect text == if count > 5 { "Lesson {count}" } else { "Lesson {count} of 5" }
      } else if text.contains("side by side") {
        expect (at - seat).abs() > 1
      } else if text.contains("has no turn") {
        expect not evening.dinner.turns.any(turn => turn.seat == seat and turn.role == role)
      } else {
        worker = [pupil, mentor].first_where(guest => not is_in_room(guest, role.course))
        expect text.contains("a chore keeps {worker?.person.name else "nobody"} in the kitchen")
      }
    }
  }
}
