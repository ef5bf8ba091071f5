import test_tabs { css }
import ./visits { open_game, piano_years }

with test_tabs

test "the tree shows ages, roles and those who have gone, and leads to the album" {
  tab = open_game(piano_years(4))
  expect tab.texts(css(".bulletin li"))
    == ["Alfie has died, aged 76. That opens the role of Dreamer"]
  tab.click("Family")
  expect tab.count(css(".relative")) == 10
  expect tab.texts(css(".relative.gone")) == ["Alfie 1892–1968 Dreamer"]
  expect tab.texts(css("[data-name=Gus]")) == ["Gus age 11 Entertainer"]

  tab.click("Follow Alfie through the album")
  expect tab.texts(css(".life h3")) == ["Alfie, the family's dreamer"]
}
