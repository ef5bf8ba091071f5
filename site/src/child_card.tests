import test_tabs { BrowserTab, css, open_tab }
import ./chronicle { Evening }
import ./family { Id }
import ./marlowes { beside_alfie, hugo, piano_years, quiz_years }
import ./plan { Plan }
import ./sample { plans_of, played }
import ./visits { open_game }

with test_tabs

fn prospects(tab: BrowserTab, name: Str) -> List<Text> {
  tab.texts(css(".child[data-name={name}] .prospects small"))
}

test "each child's card says what they want to try, and who'll notice" {
  tab = open_tab("/")
  expect tab.texts(css(".child hgroup")) == ["Hugo Age 10", "Gus Age 7, and shy", "Sadie Age 4"]
  expect tab.texts(css(".prospects .role-name")) == ["Dreamer", "Dreamer", "Entertainer"]
  expect prospects(tab, "Hugo") == ["Alfie, the dreamer, will steal it during the pudding."]
  expect prospects(tab, "Sadie") == ["Priya, Umar, Mabel and Walt will notice."]
}

test "sending the holder to the kitchen clears the way, though a shy child needs a neighbor" {
  tab = open_tab("/")
  tab.type("Wash up", "Alfie")
  expect prospects(tab, "Hugo") == ["Mabel and Walt will notice."]
  expect prospects(tab, "Gus") == ["No grown-up is close enough to notice."]

  tab.type("Wash up", "Hugo")
  expect prospects(tab, "Hugo") == ["Will miss the chance, in the kitchen during the pudding."]
  expect tab.value("Job for Hugo") == "dishes"
}

test "a card offers only the jobs that its child is old enough for, and marks a free role" {
  tab = open_tab("/")
  jobs: List<Text> = [
    "No job", "Read the crackers (joker)", "Set the quiz (scholar)", "Pass the plates (helper)",
    "Start the debate (rebel, free)", "Give the toast (peacemaker)",
    "Play the piano (entertainer, free)", "Make the wish (dreamer)",
  ]
  chores: List<Text> = [
    "Baste the bird (kitchen)",
    "Stir the custard (kitchen)",
    "Wash up (kitchen)",
  ]
  expect tab.texts(css("select[aria-label='Job for Hugo'] option")) == jobs + chores
  expect tab.texts(css("select[aria-label='Job for Gus'] option")) == jobs
  expect tab.texts(css(".child[data-name=Sadie] .too-small"))
    == ["Too small for a job or the story until the age of 5."]
}

test "a card lists a child's own idea, their job and their story, in that order" {
  tab = open_tab("/")
  tab.type("Job for Gus", "piano")
  tab.click("Ask Gus for the story")
  expect tab.texts(css(".child[data-name=Gus] .prospects li > span"))
    == ["Wants to try Dreamer", "Has a job as Entertainer", "Tells the story as Dreamer"]
  expect prospects(tab, "Gus")[2] == "Alfie, the dreamer, will steal it during the story."
}

test "a job moves from one child to another, and can be taken away" {
  tab = open_tab("/")
  tab.type("Job for Hugo", "piano")
  tab.type("Job for Gus", "piano")
  expect tab.value("Job for Hugo") == "" and tab.value("Job for Gus") == "piano"
  expect prospects(tab, "Gus")[1] == "Every grown-up will notice."

  tab.type("Job for Gus", "No job")
  expect prospects(tab, "Gus").size == 1
}

test "the thought bubbles match the cards, and a rival who's ahead is named" {
  tab = open_game(piano_years(1))
  expect tab.count(css(".thought.role-entertainer")) == 2 and tab.count(css(".thought")) == 3
  expect prospects(tab, "Sadie") == ["Gus, who's further along, will steal it during the pudding."]
}

fn mentors_for(tab: BrowserTab, name: Str) -> List<Text> {
  tab.texts(css("select[aria-label='Mentor for {name}'] option"))
}

fn forecast(tab: BrowserTab, name: Str) -> Text {
  tab.texts(css(".child[data-name={name}] .mentoring p")).join(" ")
}

test "a mentor moves from one child to another, and can be taken away" {
  tab = open_tab("/")
  expect mentors_for(tab, "Hugo") == [
    "No mentor", "Priya (peacemaker)", "Umar (joker)", "Mabel (helper)", "Walt (scholar)",
    "Alfie (dreamer)",
  ]
  expect mentors_for(tab, "Sadie") == []

  tab.type("Mentor for Gus", "Alfie")
  tab.type("Mentor for Hugo", "Alfie")
  tab.reload()
  expect tab.value("Mentor for Hugo") == "Alfie" and tab.value("Mentor for Gus") == ""
  expect forecast(tab, "Hugo") == "No lesson, since Hugo and Alfie aren't side by side."
  expect forecast(tab, "Gus") == ""

  tab.type("Mentor for Hugo", "No mentor")
  expect tab.value("Mentor for Hugo") == "" and forecast(tab, "Hugo") == ""
}

test "a pupil's card foretells the lesson, or says why there'll be none" {
  tab = open_game([], next: beside_alfie())
  expect forecast(tab, "Hugo") == "Lesson 1 of 5"
  expect prospects(tab, "Hugo") == ["Walt and Alfie will notice."]

  tab.type("Wash up", "Hugo")
  expect forecast(tab, "Hugo")
    == "No lesson, since a chore keeps Hugo in the kitchen during the pudding."
  tab.click("Ask Hugo for the story")
  expect forecast(tab, "Hugo") == "Lesson 1 of 5"

  tab.type("Mentor for Hugo", "Walt")
  expect forecast(tab, "Hugo") == "No lesson, since Hugo has no turn as the scholar."
}

test "a pair carries over, and its count outlasts a year that's lost to a chore" {
  tab = open_game(quiz_years(1))
  tab.type("Baste the bird", "Walt")
  expect forecast(tab, "Hugo")
    == "No lesson, since a chore keeps Walt in the kitchen during the soup."
  tab.click("Serve dinner")
  tab.reload()
  tab.type("Baste the bird", "Nobody")
  expect tab.is_visible("The Marlowe family, 1966") and forecast(tab, "Hugo") == "Lesson 2 of 5"
}

test "a role that's handed down ends the pair and the mentoring, unless it's taken back" {
  tab = open_game(quiz_years(4))
  tab.click("Serve dinner")
  tab.click("Skip to the photograph")
  tab.click("Try this year again")
  expect tab.texts(css(".holders li"))[1] == "Scholar Walt"
  expect forecast(tab, "Hugo") == "Lesson 5 of 5"

  tab.click("Serve dinner")
  tab.reload()
  expect tab.texts(css(".holders li"))[1] == "Scholar Hugo"
  expect mentors_for(tab, "Hugo") == []
  expect mentors_for(tab, "Gus")
    == ["No mentor", "Priya (peacemaker)", "Umar (joker)", "Mabel (helper)"]
}

const too_late = "There aren't enough dinners left for five lessons."

test "a card warns if the pupil will grow up before the fifth lesson" {
  var tab = open_game(List.filled(1968 - 1964, Plan {}))
  tab.type("Mentor for Hugo", "Walt")
  tab.type("Job for Hugo", "quiz")
  expect forecast(tab, "Hugo") == "Lesson 1 of 5 {too_late}"
  expect tab.texts(css(".mentoring .doomed")) == [too_late]

  tab = open_game(List.filled(1967 - 1964, Plan {}))
  tab.type("Mentor for Hugo", "Walt")
  tab.type("Job for Hugo", "quiz")
  expect forecast(tab, "Hugo") == "Lesson 1 of 5"
  tab.click("Serve dinner")
  tab.reload()
  expect forecast(tab, "Hugo") == "Lesson 2 of 5"
}

test "a card warns if the film will run out first, even with no lesson tonight" {
  (year, warning) = each((1996, " {too_late}"), (1995, ""))
  tab = open_game(List.filled(year - 1964, Plan {}))
  tab.type("Mentor for Leo", "Umar")
  expect forecast(tab, "Leo") == "No lesson, since Leo and Umar aren't side by side.{warning}"
}

fn bars(tab: BrowserTab, name: Str) -> List<Text> {
  tab.texts(css(".child[data-name={name}] .progress"))
}

test "a pupil has a bar for their mentor's role, for as long as they're a pair" {
  tab = open_game(quiz_years(1))
  expect bars(tab, "Hugo") == ["Scholar 6 of 18"]
  expect tab.attribute(css("[data-name=Hugo] progress"), "value") == "6"

  // The bar doesn't depend on there being a lesson tonight.
  tab.type("Baste the bird", "Walt")
  expect bars(tab, "Hugo") == ["Scholar 6 of 18"]

  // As with a free role, there's no bar until a token has been won.
  tab.type("Mentor for Gus", "Walt")
  expect bars(tab, "Hugo") == [] and bars(tab, "Gus") == []
}

test "a mentor's role is ranked among the free ones" {
  var plans = quiz_years(3)
  plans[0].assign(hugo, :debate)
  expect bars(open_game(plans), "Hugo") == ["Rebel 10 of 18", "Scholar 8 of 18"]
}

test "a pupil's bar can be full before the fifth lesson, and goes with the crowning" {
  tab = open_game(quiz_years(4))
  expect bars(tab, "Hugo") == ["Scholar Enough (29)"]
  tab.click("Serve dinner")
  tab.reload()
  expect bars(tab, "Hugo") == []
}

test "a bar's name, track and number share one row" {
  tab = open_game(quiz_years(each(1, 4)))
  tab.resize(each(1280, 390), 800)
  [name, track, number] = tab.bounding_boxes(css("[data-name=Hugo] .progress > *")) else {
    panic("Hugo has one bar")
  }

  expect name.x + name.width <= track.x and track.x + track.width <= number.x
  expect [name, number].all(it => it.y < track.y and track.y + track.height < it.y + it.height)
}

test "on a phone, a pupil's card fits the page" {
  tab = open_game(quiz_years(1))
  tab.resize(320, 700)
  tab.type("Baste the bird", "Walt")
  expect tab.is_visible("Mentor for Hugo") and not tab.overflows_horizontally(css("html"))
}

// The rest of this file reads every child's card at every dinner of whole games, and checks it
// against the dinners' records.

fn is_lesson(evening: Evening, pupil: Id, mentor: Id) -> Bool {
  dinner = evening.dinner
  dinner.turns.any(turn => {
    turn.seat == dinner.seat_of(pupil)
      and turn.coached_by is some(seat)
      and seat == dinner.seat_of(mentor)
  })
}

fn is_child_at(evening: Evening, id: Id) -> Bool {
  evening.dinner.guests.any(guest => guest.person.id == id and guest.age < 18)
}

test "a card warns just when a lesson at each dinner left wouldn't make five, and no bar overruns" {
  set_time_limit(3m)

  // In each of these, one pair is a dinner short by the pupil's age, and one by the end of the
  // film.
  seed = u32(each(7, 19))
  history = played(:with_mentors, seed)
  (evenings, plans) = (history.evenings, plans_of(history))
  var chances = Set<Int>(), totals = Set<Int>()
  for at, evening in evenings {
    tab = open_game(plans[..at], seed: seed, next: plans[at])
    for guest in evening.dinner.guests.filter(it => it.is_child()) {
      (id, card) = (guest.person.id, ".child[data-name={guest.person.name}]")
      most = guest.mentor.map(mentor => {
        evenings[..at].count(it => is_lesson(it, id, mentor))
          + evenings[at..].count(it => is_child_at(it, id))
      })

      if most is some(count) { chances.add(count) }
      expect tab.has_text(css(card), too_late) == (most is some(count) and count < 5)

      for bar in tab.texts(css("{card} .progress")) {
        (name, reading) = bar.cut(' ')
        won = guest.person.attempts.filter(it => it.role.label == name).sum(it => it.tokens)
        totals.add(won)
        expect reading == if won > 18 { "Enough ({won})" } else { "{won} of 18" }
      }
    }

    tab.close()
  }

  // Each game comes to both sides of both limits.
  expect chances.has(4) and chances.has(5) and totals.has(18) and totals.has(19)
}
