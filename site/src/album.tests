import test_tabs { css, open_tab }
import ./visits { open_game, piano_years }

with test_tabs

test "the album starts empty, and says how to fill it" {
  tab = open_tab("/")
  tab.click("Album")
  expect tab.has_text(css(".empty"), "no photographs") and tab.is_disabled("Print")
}

test "each portrait has the people and the crowns of its own year" {
  tab = open_game(piano_years(4))
  tab.click("Album")
  expect tab.texts(css(".year")) == ["1964", "1965", "1966", "1967"]
  expect tab.count(css("[data-year='1965'] .sitter")) == 8
  expect tab.count(css("[data-year='1966'] .sitter")) == 9
  expect tab.count(css("[data-year='1966'] [data-name=Gus] .crown")) == 0
  expect tab.count(css("[data-year='1967'] [data-name=Gus] .crown.role-entertainer")) == 1
}

test "following someone shows only their dinners and their captions" {
  tab = open_game(piano_years(4))
  tab.click("Album")
  tab.type("Follow", "Follow Cleo")
  expect tab.texts(css(".year")) == ["1966", "1967"]
  expect tab.texts(css("figcaption p"))[0]
    .starts_with("Cleo sat down with the family for the first time.")
  expect tab.count(css("figcaption p")) == 2
  expect tab.attribute(css("[data-year='1966'] .sitter:not(.faded)"), "data-name") == "Cleo"

  tab.type("Follow", "Follow everyone")
  expect tab.count(css(".year")) == 4 and tab.count(css(".faded")) == 0
}
