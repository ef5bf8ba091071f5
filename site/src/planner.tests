import test_tabs { BrowserTab, css, open_tab }
import ./visits { open_game, piano_years }

with test_tabs

fn outlook(tab: BrowserTab, name: Str) -> List<Text> {
  tab.texts(css(".child[data-name={name}] .prospects small"))
}

test "each child's card says what they want to try, and who'll notice" {
  tab = open_tab("/")
  expect tab.texts(css(".child hgroup")) == ["Hugo Age 10", "Gus Age 7, and shy", "Sadie Age 4"]
  expect tab.texts(css(".prospects .role-name")) == ["Dreamer", "Dreamer", "Entertainer"]
  expect outlook(tab, "Hugo") == ["Alfie, the dreamer, will steal it during the pudding."]
  expect outlook(tab, "Sadie") == ["Priya, Umar, Mabel and Walt will notice."]
}

test "sending the holder to the kitchen clears the way, though a shy child needs a neighbor" {
  tab = open_tab("/")
  tab.type("Wash up", "Alfie")
  expect outlook(tab, "Hugo") == ["Mabel and Walt will notice."]
  expect outlook(tab, "Gus") == ["No grown-up is close enough to notice."]

  tab.type("Wash up", "Hugo")
  expect outlook(tab, "Hugo") == ["Will miss the chance, in the kitchen during the pudding."]
  expect tab.value("Job for Hugo") == "dishes"
}

test "a job moves from one child to another, and can be taken away" {
  tab = open_tab("/")
  tab.type("Job for Hugo", "piano")
  tab.type("Job for Gus", "piano")
  expect tab.value("Job for Hugo") == "" and tab.value("Job for Gus") == "piano"
  expect outlook(tab, "Gus")[1] == "Every grown-up will notice."

  tab.type("Job for Gus", "No job")
  expect outlook(tab, "Gus").size == 1
}

test "an adult has one chore at a time" {
  tab = open_tab("/")
  tab.type("Wash up", "Walt")
  tab.type("Baste the bird", "Walt")
  expect tab.value("Wash up") == "" and tab.value("Baste the bird") == "Walt"
}

test "one person is asked for the story, and a second press lets them off" {
  tab = open_tab("/")
  tab.type("Tell the story", "Priya")
  tab.click("Ask Gus for the story")
  expect tab.value("Tell the story") == "Gus"
  tab.click("Ask Gus for the story")
  expect tab.value("Tell the story") == ""
}

test "the roles are listed with their holders" {
  tab = open_tab("/")
  expect tab.texts(css(".holders li > :last-child"))
    == ["Umar", "Walt", "Mabel", "free", "Priya", "free", "Alfie"]
}

test "the thought bubbles match the cards, and a rival who's ahead is named" {
  tab = open_game(piano_years(1))
  expect tab.count(css(".thought.role-entertainer")) == 2 and tab.count(css(".thought")) == 3
  expect outlook(tab, "Sadie") == ["Gus, who's further along, will steal it during the pudding."]
}

test "the arrow keys can pass over a job or a worker that's already taken" {
  tab = open_tab("/")
  tab.type("Job for Hugo", "quiz")
  tab.focus("Job for Gus")
  for _ in 0..6 { tab.press("down") }
  expect tab.value("Job for Gus") == "piano" and tab.value("Job for Hugo") == "quiz"

  tab.type("Baste the bird", "Mabel")
  tab.focus("Wash up")
  for _ in 0..5 { tab.press("down") }
  expect tab.value("Wash up") == "Umar" and tab.value("Baste the bird") == "Mabel"
}
