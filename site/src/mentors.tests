// Mentors among the Marlowes, whose dinners can be worked out by hand.
import ./chronicle { Chronicle }
import ./dinner { Dinner }
import ./plan { Plan }
import ./visits { beside_alfie }

const alfie = 1
const hugo = 5

fn first_dinner(plan: Plan) -> Dinner { Chronicle(1, [plan]).evenings[0].dinner }

// Each of someone's turns, as its course and who gave it a token or upstaged it.
fn outcomes(dinner: Dinner, name: Str) -> List<Text> {
  var found = List<Text>()
  for at, turn in dinner.turns {
    if dinner.guests[turn.seat].person.name != name { continue }
    givers = dinner.gifts_to(at).map(gift => copy dinner.guests[gift.from].person.name)
    rival = turn.upstaged_by.map(seat => "upstaged by {dinner.guests[seat].person.name}")
    coached = if turn.coached_by is none { "" } else { "coached " }
    found.push("{coached}{turn.course.name}: {rival else givers.join(" ")}")
  }

  found
}

test "a pair who aren't side by side have the dinner that they would have had anyway" {
  var plan = Plan {}
  plan.pair(hugo, alfie)
  (dinner, plain) = (first_dinner(plan), first_dinner(Plan {}))
  expect outcomes(dinner, "Hugo") == ["pudding: upstaged by Alfie"]
  expect outcomes(dinner, "Alfie").size == 1
  expect dinner.turns == plain.turns and dinner.gifts == plain.gifts
}

test "a mentor beside the pupil takes no turn, and still upstages another child" {
  dinner = first_dinner(beside_alfie())
  expect outcomes(dinner, "Hugo") == ["coached pudding: Walt Alfie Alfie"]
  expect outcomes(dinner, "Alfie") == []
  expect outcomes(dinner, "Gus") == ["pudding: upstaged by Alfie"]
}

test "a mentor who washes up coaches the story, and not the pudding" {
  var plan = Plan { ..beside_alfie(), teller: hugo }
  plan.assign(alfie, :dishes)
  dinner = first_dinner(plan)
  expect outcomes(dinner, "Hugo")
    == ["pudding: Walt", "coached story: Priya Umar Mabel Walt Alfie Alfie"]
  expect outcomes(dinner, "Gus") == ["pudding: Walt"]
}

test "a mentor keeps the turns that fall in other courses" {
  expect outcomes(first_dinner(Plan { ..beside_alfie(), teller: alfie }), "Alfie")
      .map(it => Text(it.cut(':').0))
    == ["story"]

  var plan = Plan { ..beside_alfie(), teller: hugo }
  plan.assign(hugo, :dishes)
  expect outcomes(first_dinner(plan), "Alfie").map(it => Text(it.cut(':').0)) == ["pudding"]
}
