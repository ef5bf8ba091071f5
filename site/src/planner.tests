import test_tabs { BrowserTab, css, open_tab }
import ./marlowes { beside_alfie, hugo, piano_years, quiz_years }
import ./plan { Plan }
import ./visits { open_busy_game, open_game }

with test_tabs

fn outlook(tab: BrowserTab, name: Str) -> List<Text> {
  tab.texts(css(".child[data-name={name}] .prospects small"))
}

test "each child's card says what they want to try, and who'll notice" {
  tab = open_tab("/")
  expect tab.texts(css(".child hgroup")) == ["Hugo Age 10", "Gus Age 7, and shy", "Sadie Age 4"]
  expect tab.texts(css(".prospects .role-name")) == ["Dreamer", "Dreamer", "Entertainer"]
  expect outlook(tab, "Hugo") == ["Alfie, the dreamer, will steal it during the pudding."]
  expect outlook(tab, "Sadie") == ["Priya, Umar, Mabel and Walt will notice."]
}

test "sending the holder to the kitchen clears the way, though a shy child needs a neighbor" {
  tab = open_tab("/")
  tab.type("Wash up", "Alfie")
  expect outlook(tab, "Hugo") == ["Mabel and Walt will notice."]
  expect outlook(tab, "Gus") == ["No grown-up is close enough to notice."]

  tab.type("Wash up", "Hugo")
  expect outlook(tab, "Hugo") == ["Will miss the chance, in the kitchen during the pudding."]
  expect tab.value("Job for Hugo") == "dishes"
}

test "a job moves from one child to another, and can be taken away" {
  tab = open_tab("/")
  tab.type("Job for Hugo", "piano")
  tab.type("Job for Gus", "piano")
  expect tab.value("Job for Hugo") == "" and tab.value("Job for Gus") == "piano"
  expect outlook(tab, "Gus")[1] == "Every grown-up will notice."

  tab.type("Job for Gus", "No job")
  expect outlook(tab, "Gus").size == 1
}

test "an adult has one chore at a time" {
  tab = open_tab("/")
  tab.type("Wash up", "Walt")
  tab.type("Baste the bird", "Walt")
  expect tab.value("Wash up") == "" and tab.value("Baste the bird") == "Walt"
}

test "one person is asked for the story, and a second press lets them off" {
  tab = open_tab("/")
  tab.type("Tell the story", "Priya")
  tab.click("Ask Gus for the story")
  expect tab.value("Tell the story") == "Gus"
  tab.click("Ask Gus for the story")
  expect tab.value("Tell the story") == ""
}

test "the roles are listed with their holders" {
  tab = open_tab("/")
  expect tab.texts(css(".holders li > :last-child"))
    == ["Umar", "Walt", "Mabel", "free", "Priya", "free", "Alfie"]
}

test "the thought bubbles match the cards, and a rival who's ahead is named" {
  tab = open_game(piano_years(1))
  expect tab.count(css(".thought.role-entertainer")) == 2 and tab.count(css(".thought")) == 3
  expect outlook(tab, "Sadie") == ["Gus, who's further along, will steal it during the pudding."]
}

test "the arrow keys can pass over a job or a worker that's already taken" {
  tab = open_tab("/")
  tab.type("Job for Hugo", "quiz")
  tab.focus("Job for Gus")
  for _ in 0..6 { tab.press("down") }
  expect tab.value("Job for Gus") == "piano" and tab.value("Job for Hugo") == "quiz"

  tab.type("Baste the bird", "Mabel")
  tab.focus("Wash up")
  for _ in 0..5 { tab.press("down") }
  expect tab.value("Wash up") == "Umar" and tab.value("Baste the bird") == "Mabel"
}

test "a job isn't given back once the list has been left, or over another tab's change" {
  tab = open_tab("/")
  tab.type("Job for Hugo", "piano")
  tab.type("Job for Gus", "piano")
  tab.focus("Wash up")
  tab.type("Job for Gus", "quiz")
  expect tab.value("Job for Hugo") == ""

  open_tab("/").type("Wash up", "Walt")
  tab.press("down")
  expect tab.value("Job for Gus") == "plates" and tab.value("Wash up") == "Walt"
}

fn mentors_for(tab: BrowserTab, name: Str) -> List<Text> {
  tab.texts(css("select[aria-label='Mentor for {name}'] option"))
}

fn forecast(tab: BrowserTab, name: Str) -> Text {
  tab.texts(css(".child[data-name={name}] .mentoring p")).join(" ")
}

test "a mentor moves from one child to another, and can be taken away" {
  tab = open_tab("/")
  expect mentors_for(tab, "Hugo") == [
    "No mentor", "Priya (peacemaker)", "Umar (joker)", "Mabel (helper)", "Walt (scholar)",
    "Alfie (dreamer)",
  ]
  expect mentors_for(tab, "Sadie") == []

  tab.type("Mentor for Gus", "Alfie")
  tab.type("Mentor for Hugo", "Alfie")
  tab.reload()
  expect tab.value("Mentor for Hugo") == "Alfie" and tab.value("Mentor for Gus") == ""
  expect forecast(tab, "Hugo") == "No lesson, since Hugo and Alfie aren't side by side."
  expect forecast(tab, "Gus") == ""

  tab.type("Mentor for Hugo", "No mentor")
  expect tab.value("Mentor for Hugo") == "" and forecast(tab, "Hugo") == ""
}

test "a pupil's card foretells the lesson, or says why there'll be none" {
  tab = open_game([], next: beside_alfie())
  expect forecast(tab, "Hugo") == "Lesson 1 of 5"
  expect outlook(tab, "Hugo") == ["Walt and Alfie will notice."]

  tab.type("Wash up", "Hugo")
  expect forecast(tab, "Hugo")
    == "No lesson, since a chore keeps Hugo in the kitchen during the pudding."
  tab.click("Ask Hugo for the story")
  expect forecast(tab, "Hugo") == "Lesson 1 of 5"

  tab.type("Mentor for Hugo", "Walt")
  expect forecast(tab, "Hugo") == "No lesson, since Hugo has no turn as the scholar."
}

test "a pair carries over, and its count outlasts a year that's lost to a chore" {
  tab = open_game(quiz_years(1))
  tab.type("Baste the bird", "Walt")
  expect forecast(tab, "Hugo")
    == "No lesson, since a chore keeps Walt in the kitchen during the soup."
  tab.click("Serve dinner")
  tab.reload()
  tab.type("Baste the bird", "Nobody")
  expect tab.is_visible("The Marlowe family, 1966") and forecast(tab, "Hugo") == "Lesson 2 of 5"
}

test "a role that's handed down ends the pair and the mentoring, unless it's taken back" {
  tab = open_game(quiz_years(4))
  tab.click("Serve dinner")
  tab.click("Skip to the photograph")
  tab.click("Try this year again")
  expect tab.texts(css(".holders li"))[1] == "Scholar Walt"
  expect forecast(tab, "Hugo") == "Lesson 5 of 5"

  tab.click("Serve dinner")
  tab.reload()
  expect tab.texts(css(".holders li"))[1] == "Scholar Hugo"
  expect mentors_for(tab, "Hugo") == []
  expect mentors_for(tab, "Gus")
    == ["No mentor", "Priya (peacemaker)", "Umar (joker)", "Mabel (helper)"]
}

const too_late = "There aren't enough dinners left for five lessons."

test "a card warns if the pupil will grow up before the fifth lesson" {
  var tab = open_game(List.filled(1968 - 1964, Plan {}))
  tab.type("Mentor for Hugo", "Walt")
  tab.type("Job for Hugo", "quiz")
  expect forecast(tab, "Hugo") == "Lesson 1 of 5 {too_late}"

  tab = open_game(List.filled(1967 - 1964, Plan {}))
  tab.type("Mentor for Hugo", "Walt")
  tab.type("Job for Hugo", "quiz")
  expect forecast(tab, "Hugo") == "Lesson 1 of 5"
  tab.click("Serve dinner")
  tab.reload()
  expect forecast(tab, "Hugo") == "Lesson 2 of 5"
}

test "a card warns if the film will run out first, even with no lesson tonight" {
  (year, warning) = each((1996, " {too_late}"), (1995, ""))
  tab = open_game(List.filled(year - 1964, Plan {}))
  tab.type("Mentor for Leo", "Umar")
  expect forecast(tab, "Leo") == "No lesson, since Leo and Umar aren't side by side.{warning}"
}

fn bars(tab: BrowserTab, name: Str) -> List<Text> {
  tab.texts(css(".child[data-name={name}] .progress"))
}

test "a pupil has a bar for their mentor's role, for as long as they're a pair" {
  tab = open_game(quiz_years(1))
  expect bars(tab, "Hugo") == ["Scholar 6 of 18"]
  expect tab.attribute(css("[data-name=Hugo] progress"), "value") == "6"

  // The bar doesn't depend on there being a lesson tonight.
  tab.type("Baste the bird", "Walt")
  expect bars(tab, "Hugo") == ["Scholar 6 of 18"]

  // As with a free role, there's no bar until a token has been won.
  tab.type("Mentor for Gus", "Walt")
  expect bars(tab, "Hugo") == [] and bars(tab, "Gus") == []
}

test "a mentor's role is ranked among the free ones" {
  var plans = quiz_years(3)
  plans[0].assign(hugo, :debate)
  expect bars(open_game(plans), "Hugo") == ["Rebel 10 of 18", "Scholar 8 of 18"]
}

test "a pupil's bar can be full before the fifth lesson, and goes with the crowning" {
  tab = open_game(quiz_years(4))
  expect bars(tab, "Hugo") == ["Scholar Enough (29)"]
  tab.click("Serve dinner")
  tab.reload()
  expect bars(tab, "Hugo") == []
}

test "a bar's name, track and number share one row" {
  tab = open_game(quiz_years(each(1, 4)))
  tab.resize(each(1280, 390), 800)
  [name, track, number] = tab.bounding_boxes(css("[data-name=Hugo] .progress > *")) else {
    panic("Hugo has one bar")
  }

  expect name.x + name.width <= track.x and track.x + track.width <= number.x
  expect [name, number].all(it => it.y < track.y and track.y + track.height < it.y + it.height)
}

test "the arrow keys can pass over a mentor who's already taken" {
  tab = open_tab("/")
  tab.type("Mentor for Hugo", "Walt")
  tab.focus("Mentor for Gus")
  for _ in 0..4 { tab.press("down") }
  expect tab.value("Mentor for Gus") == "Walt" and tab.value("Mentor for Hugo") == ""
  tab.press("down")
  expect tab.value("Mentor for Gus") == "Alfie" and tab.value("Mentor for Hugo") == "Walt"

  // Another tab's choice isn't undone by the next key.
  open_tab("/").type("Mentor for Hugo", "Priya")
  tab.press("up")
  expect tab.value("Mentor for Gus") == "Walt" and tab.value("Mentor for Hugo") == "Priya"
}

test "on a phone, a pupil's card fits the page" {
  tab = open_game(quiz_years(1))
  tab.resize(320, 700)
  tab.type("Baste the bird", "Walt")
  expect tab.is_visible("Mentor for Hugo") and not tab.overflows_horizontally(css("html"))
}

// A list that hands out jobs.
type Menu = job_for(name: Text) | worker_for(Job)

data Duty { worker: Text, job: Text }

fn Menu.label(self) -> Text {
  match self {
    :job_for(name) => "Job for {name}"
    :worker_for(job) => job.label
  }
}

// One half of this is blank if the list shows "No job" or "Nobody".
fn Menu.shown(self, tab: BrowserTab) -> Duty {
  match self {
    :job_for(name) => Duty { worker: name, job: tab.value(@label()) }
    :worker_for(job) => Duty { worker: tab.value(@label()), job: job.name }
  }
}

fn filled(duties: [Duty]) -> Set<Duty> {
  Set.of(duties.filter(duty => duty.worker != "" and duty.job != ""))
}

test "wherever the arrow keys stop in any list, only that option has changed the jobs" {
  set_time_limit(2m)
  tab = open_busy_game(u32(each(0..3)), each(0, 5, 23))
  menus = tab.texts(css(".child:has(select) h3")).map(name => Menu.job_for(name))
    + Job.all.filter(job => job.is_chore()).map(job => Menu.worker_for(job))

  for menu in menus {
    before = menus.map(it => it.shown(tab))
    options = tab.count(css("select[aria-label='{menu.label()}'] option"))
    tab.focus(menu.label())

    // This goes down to the last option, up to the first, and ends on one that isn't blank.
    for key in List.filled(options, "down") + List.filled(options, "up") + ["down"] {
      tab.press(key)
      chosen = menu.shown(tab)
      others = before.filter(duty => duty.worker != chosen.worker and duty.job != chosen.job)
      expect filled(menus.map(it => it.shown(tab))) == filled(others + [chosen])
    }
  }
}
