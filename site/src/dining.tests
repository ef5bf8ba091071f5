import test_tabs { BrowserTab, css, open_tab }
import ./marlowes { piano_years }
import ./plan { Plan }
import ./visits { open_game }

with test_tabs

fn dine(tab: BrowserTab, year: Int) {
  tab.click("Serve dinner")
  tab.click("Skip to the photograph")
  tab.click("On to {year + 1}")
}

test "the opening note asks whether the shy child could become the entertainer" {
  expect open_tab("/").texts(css(".bulletin"))[0].ends_with("Could shy Gus become the entertainer?")
}

test "a wedding adds a chair, a leaf and a role" {
  tab = open_tab("/")
  dine(tab, 1964)
  expect tab.count(css(".bulletin")) == 0 and tab.count(css(".leaf")) == 0
  dine(tab, 1965)
  expect tab.texts(css(".bulletin li")) == [
    "Umar has married Cleo. That opens the role of Gossip",
    "It's time for another leaf in the table.",
  ]

  expect tab.count(css(".leaf")) == 1 and tab.count(css(".token")) == 18
  expect tab.texts(css(".seat-card b"))[1..3] == ["Umar", "Cleo"]
  expect tab.texts(css(".holders li")).last() == "Gossip free"
}

test "a baby is in the news, on a place card and in the album before their first dinner" {
  tab = open_game(List.filled(1967 - 1964, Plan {}))
  expect tab.texts(css(".bulletin li"))
    == ["Umar and Cleo have a new baby, Idris.", "It's time for another leaf in the table."]
  expect tab.texts(css(".seat-card")).has("Idris newborn")

  tab.click("Album")
  tab.type("Follow", "Follow Idris")
  expect tab.texts(css(".life hgroup > :is(h3, p)")) == ["Idris, the baby", "Born in 1967"]
}

test "the years pass until there's news, or a child wins a role" {
  tab = open_tab("/")
  tab.type("Job for Gus", "piano")
  dine(tab, 1964)
  for year in [1965, 1966, 1967] {
    tab.click("Let the years pass")
    expect tab.is_visible("The Marlowe family, {year}")
    if year < 1967 { tab.click("On to {year + 1}") }
  }

  expect tab.has_text(css(".note-triumph"), "Now Gus was the family's entertainer")
}

test "the years stop passing for the news that a child has grown up" {
  tab = open_game(List.filled(7, Plan {}))
  tab.click("Let the years pass")
  expect tab.is_visible("The Marlowe family, 1971")
  tab.click("On to 1972")
  expect tab.texts(css("[aria-label='Family news'] li"))
    == ["Hugo is grown up now, with attention to give."]
}

test "a double click moves the game on by only one step" {
  tab = open_tab("/")
  tab.resize(1280, 800)
  tab.double_click("Serve dinner")
  tab.double_click("Skip to the photograph")
  tab.double_click("On to 1965")
  expect tab.is_visible("The Marlowe family, 1965") and tab.is_visible("Serve dinner")
}

test "the Enter key alone carries the game from one year to the next" {
  tab = open_tab("/")
  tab.focus("Serve dinner")
  for _ in 0..3 { tab.press("enter") }
  expect tab.is_visible("The Marlowe family, 1965") and tab.is_focused("Serve dinner")
}

test "coming back to the dinner by the arrow keys leaves the focus on the tabs" {
  tab = open_tab("/")
  dine(tab, 1964)
  tab.click("Album")
  tab.press("left")
  expect tab.is_visible("Serve dinner") and tab.is_focused("Dinner")
}

test "several quiet years pass in one press, and each gets its photograph" {
  tab = open_game(piano_years(4))
  tab.click("Let the years pass")
  expect tab.is_visible("The Marlowe family, 1970")
  tab.click("Album")
  expect tab.count(css(".year")) == 7
}

test "a year can be tried again, from the same plan" {
  tab = open_tab("/")
  tab.type("Job for Gus", "piano")
  tab.click("Serve dinner")
  tab.click("Skip to the photograph")
  tab.click("Try this year again")
  expect tab.is_visible("The Marlowe family, 1964") and tab.value("Job for Gus") == "piano"
  expect tab.count(css(".progress")) == 0
}

test "taking a dinner back takes back the baby who was being followed" {
  tab = open_game(piano_years(2))
  tab.click("Serve dinner")
  tab.click("Skip to the photograph")
  tab.click("Album")
  tab.type("Follow", "Follow Idris")
  expect tab.has_text(css(".empty"), "no photographs")
  tab.click("Dinner")
  tab.click("Try this year again")
  tab.click("Album")
  expect tab.value("Follow") == "" and tab.count(css(".year")) == 2
}
