import test_tabs { css }
import ./marlowes { hugo, piano_years, priya, quiz_years, umar }
import ./plan { Plan }
import ./visits { open_game }

with test_tabs

test "the tree shows ages, roles and those who have gone, and leads to the album" {
  tab = open_game(piano_years(4))
  expect tab.texts(css(".bulletin li"))
    == ["Alfie has died, aged 76. That opens the role of Dreamer"]
  tab.click("Family")
  expect tab.count(css(".relative")) == 10
  expect tab.texts(css(".relative.gone")) == ["Alfie 1892–1968 Dreamer"]
  expect tab.texts(css("[data-name=Gus]")) == ["Gus age 11 Entertainer"]

  tab.click("Follow Alfie through the album")
  expect tab.texts(css(".life h3")) == ["Alfie, the family's dreamer"]
}

test "the tree says when someone moved away, and still shows their role" {
  tab = open_game(List.filled(36, Plan {}))
  tab.click("Family")
  expect tab.texts(css("[data-name=Hugo]")) == ["Hugo left in 1975"]
  expect tab.texts(css("[data-name=Mabel]")) == ["Mabel left in 1987 Helper"]
  expect tab.texts(css("[data-name=Walt]")) == ["Walt left in 1987 Scholar"]
}

test "the tree says what a mentor once was, from the handing down on" {
  var tab = open_game(quiz_years(4))
  tab.click("Family")
  expect tab.texts(css("[data-name=Walt]")) == ["Walt age 41 Scholar"]

  tab = open_game(quiz_years(5))
  tab.click("Family")
  expect tab.texts(css("[data-name=Walt]")) == ["Walt age 42 once the scholar"]
  expect tab.texts(css("[data-name=Hugo]")) == ["Hugo age 15 Scholar"]
  expect tab.count(css("[data-name=Walt] .crown")) == 0

  tab.click("Follow Walt through the album")
  expect tab.texts(css(".life h3")) == ["Walt, once the family's scholar"]
}

test "the lines join partners, and run from each child up to the right couple" {
  tab = open_game([])
  tab.click("Family")

  // Umar is at 350, under grandparents at 150 and 250. Hugo is at 50, under parents at 100 and 200.
  lines = [priya, umar, hugo].map(
    id => tab.attribute(css(".tree > svg > path:nth-child({id + 1})"), "d") else ""
  )
  expect lines == ["M150 32H250", "M350 182V138H200V32", "M50 332V288H150V182"]
}
