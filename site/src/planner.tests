import test_tabs { css, open_tab }
import ./plan { Plan }
import ./visits { open_game }

with test_tabs

test "an adult has one chore at a time" {
  tab = open_tab("/")
  tab.type("Wash up", "Walt")
  tab.type("Baste the bird", "Walt")
  expect tab.value("Wash up") == "" and tab.value("Baste the bird") == "Walt"
}

test "one person is asked for the story, and a second press lets them off" {
  tab = open_tab("/")
  tab.type("Tell the story", "Priya")
  tab.click("Ask Gus for the story")
  expect tab.value("Tell the story") == "Gus"
  tab.click("Ask Gus for the story")
  expect tab.value("Tell the story") == ""
}

test "the roles are listed with their holders" {
  tab = open_tab("/")
  expect tab.texts(css(".holders li > :last-child"))
    == ["Umar", "Walt", "Mabel", "free", "Priya", "free", "Alfie"]
}

test "a year with no children has no cards, and says why" {
  tab = open_game(List.filled(1989 - 1964, Plan {}), seed: 0)
  expect tab.is_visible("The Marlowe family, 1989") and tab.count(css(".child")) == 0
  expect tab.is_visible("There are no children old enough to try anything this year.")
}
