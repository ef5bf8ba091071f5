import test_tabs { css, open_tab, role }
import ./marlowes { piano_years }
import ./visits { open_game }

with test_tabs

test "the family is drawn at its table, with three tokens for each adult" {
  tab = open_tab("/")
  expect tab.count(css(".sitter")) == 8 and tab.count(css(".crown")) == 5
  expect tab.count(css(".token")) == 15
}

test "the first game in README.md goes just as it's shown" {
  tab = open_tab("/")
  tab.type("Job for Gus", "Play the piano (entertainer, free)")
  tab.click("Serve dinner")
  tab.click("Skip to the photograph")
  expect tab.texts(css("figcaption p"))[1]
    == "Handed a job, shy Gus played the piano. Priya, Umar, Walt and Alfie applauded. Gus also explained how to live on the moon, but was upstaged by Alfie."

  for year in 1965..=1967 {
    tab.click("On to {year}")
    tab.click("Serve dinner")
    tab.click("Skip to the photograph")
  }

  expect tab.texts(css("figcaption p"))[0]
    == "Gus played the piano. Priya, Umar, Cleo and 3 others applauded. It began the same way in 1964, with a shy child of 7. Now Gus was the family's entertainer."
}

test "the thirty-sixth dinner ends the game, with a tally that matches the lives listed" {
  tab = open_game(piano_years(35))
  tab.click("Serve dinner")
  tab.click("Skip to the photograph")
  tab.click("See how it turned out")
  tab.reload()
  expect not tab.is_visible("Serve dinner") and tab.texts(css(".year")) == ["1964", "1999"]

  lives = tab.texts(css(".lives li"))
  placed = lives.count(life => life.starts_with("How "))
  expect 0 < placed < lives.size
  expect tab.has_text(
    css(".bulletin"),
    "Of the {lives.size} children who were raised at this table, {placed} grew",
  )

  tab.click("How shy Gus became the family's entertainer")
  expect tab.value("Follow") == "Gus"
}

test "a new family needs a name, and replaces the old one only when it's confirmed" {
  tab = open_game(piano_years(3))
  tab.click("New family")
  expect tab.has_text(role(:dialog), "with its 3 photographs, will be gone")
  tab.type("Surname", "  ")
  expect tab.is_disabled("Lay the table")
  tab.type("Surname", "Okafor")
  tab.click("Cancel")
  expect tab.is_visible("The Marlowe family, 1967")

  tab.click("Family")
  tab.click("Follow Cleo through the album")
  tab.click("New family")
  expect tab.value("Surname") == ""
  tab.type("Surname", " Okafor ")
  tab.click("Lay the table")
  expect tab.is_visible("The Okafor family, 1964") and tab.value("Tell the story") == ""
  expect tab.texts(css(".seat-card b"))[..3] != ["Priya", "Umar", "Mabel"]
  tab.click("Album")
  expect tab.value("Follow") == ""
}

test "the rules open and close" {
  tab = open_tab("/")
  tab.click("How to play")
  expect tab.has_text(role(:dialog), "Each grown-up has 3 tokens")
  expect tab.has_text(role(:dialog), "From lesson 5 on, a coached turn hands the role down")
  tab.press("escape")
  expect not tab.is_visible(role(:dialog))
}

test "clicking about at random breaks nothing" {
  set_time_limit(3m)
  tab = open_game(piano_years(each(0, 12, 34)))
  tab.run_random_steps(60)
}
