// Mentors among the Marlowes, whose dinners can be worked out by hand.
import ./chronicle { Chronicle }
import ./dinner { Dinner }
import ./marlowes { alfie, beside_alfie, hugo, quiz_years, walt }
import ./plan { Plan }
import ./roles { Role }

fn first_dinner(plan: Plan) -> Dinner { Chronicle(1, [plan]).evenings[0].dinner }

// Each of someone's turns, as its course and who gave it a token or upstaged it.
fn outcomes(dinner: Dinner, name: Str) -> List<Text> {
  var found = List<Text>()
  for at, turn in dinner.turns {
    if dinner.guests[turn.seat].person.name != name { continue }
    givers = dinner.gifts_to(at).map(gift => copy dinner.guests[gift.from].person.name)
    rival = turn.upstaged_by.map(seat => "upstaged by {dinner.guests[seat].person.name}")
    coached = if turn.coached_by is none { "" } else { "coached " }
    found.push("{coached}{turn.course.name}: {rival else givers.join(" ")}")
  }

  found
}

test "a pair who aren't side by side have the dinner that they would have had anyway" {
  var plan = Plan {}
  plan.pair(hugo, alfie)
  (dinner, plain) = (first_dinner(plan), first_dinner(Plan {}))
  expect outcomes(dinner, "Hugo") == ["pudding: upstaged by Alfie"]
  expect outcomes(dinner, "Alfie").size == 1
  expect dinner.turns == plain.turns and dinner.gifts == plain.gifts
}

test "a mentor beside the pupil takes no turn, and still upstages another child" {
  dinner = first_dinner(beside_alfie())
  expect outcomes(dinner, "Hugo") == ["coached pudding: Walt Alfie Alfie"]
  expect outcomes(dinner, "Alfie") == []
  expect outcomes(dinner, "Gus") == ["pudding: upstaged by Alfie"]
}

test "a mentor who washes up coaches the story, and not the pudding" {
  var plan = Plan { ..beside_alfie(), teller: hugo }
  plan.assign(alfie, :dishes)
  dinner = first_dinner(plan)
  expect outcomes(dinner, "Hugo")
    == ["pudding: Walt", "coached story: Priya Umar Mabel Walt Alfie Alfie"]
  expect outcomes(dinner, "Gus") == ["pudding: Walt"]
  expect Chronicle(1, [plan]).family.people[hugo].lessons == [alfie]
}

test "a mentor keeps the turns that fall in other courses" {
  expect outcomes(first_dinner(Plan { ..beside_alfie(), teller: alfie }), "Alfie")
      .map(it => Text(it.cut(':').0))
    == ["story"]

  var plan = Plan { ..beside_alfie(), teller: hugo }
  plan.assign(hugo, :dishes)
  expect outcomes(first_dinner(plan), "Alfie").map(it => Text(it.cut(':').0)) == ["pudding"]
}

test "five years of the quiz hand the scholar's crown down" {
  var chronicle = Chronicle(1), totals = List<Int>()
  for plan in quiz_years(5) {
    expect chronicle.family.holder(:scholar)?.name == "Walt"
    chronicle.serve(plan)
    totals.push(chronicle.family.people[hugo].tokens_for(:scholar))
  }

  expect totals == [6, 12, 20, 29, 35]
  expect chronicle.evenings.all(evening => outcomes(evening.dinner, "Walt").is_empty())
  expect chronicle.family.holder(:scholar)?.name == "Hugo"
}

test "a mentor who has handed a role down takes no turn but the story, and still gives tokens" {
  dinner = Chronicle(1, quiz_years(6)).evenings[5].dinner
  expect dinner.guests.all(guest => guest.mentor is none)
  expect outcomes(dinner, "Walt") == []
  expect dinner.gifts.count(gift => gift.from == dinner.seat_of(walt)) == 3

  asked = Chronicle(1, quiz_years(5) + [Plan { teller: walt }]).evenings[5].dinner
  expect outcomes(asked, "Walt").map(it => Text(it.cut(':').0)) == ["story"]
}

test "a chore costs a lesson, and puts the handing down back a year" {
  var plans = quiz_years(6)
  plans[1].assign(walt, :basting)
  expect outcomes(Chronicle(1, plans).evenings[1].dinner, "Hugo")
    == ["soup: Priya Alfie Alfie Alfie"]
  expect Chronicle(1, plans[..2]).family.people[hugo].lessons == [walt]
  expect Chronicle(1, plans[..5]).family.holder(:scholar)?.name == "Walt"

  pupil = Chronicle(1, plans).family.people[hugo]
  expect pupil.role == Role.scholar and pupil.tokens_for(:scholar) == 39
}

test "each pair has its own count, which survives their being unpaired" {
  var other = beside_alfie()
  other.assign(hugo, :wishbone)
  pupil = Chronicle(1, quiz_years(2) + [Plan {}, other] + quiz_years(1)).family.people[hugo]
  expect pupil.lessons_from(walt) == 3 and pupil.lessons_from(alfie) == 1
}

test "if the mentor dies first, the role is free and the pupil keeps their tokens" {
  plan = Plan { ..beside_alfie(), teller: hugo }
  var chronicle = Chronicle(1, List.filled(4, plan))
  expect chronicle.family.people[hugo].lessons_from(alfie) == 4
  expect chronicle.family.people[hugo].tokens_for(:dreamer) == 32
  expect chronicle.news.has(:parting(alfie, :died))
  expect plan.fitted(chronicle.family, 1968).mentors.is_empty()

  chronicle.serve(plan)
  (evening, people) = (chronicle.evenings[4], chronicle.family.people)
  won = evening.triumphs.map(at => evening.dinner.turns[at])
  expect won.any(turn => turn.role == :dreamer and turn.course == :pudding)
  expect people[hugo].role == Role.dreamer
  expect people[alfie].role == Role.dreamer and people[alfie].handed_down is none
}
