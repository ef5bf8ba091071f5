import test_tabs { css, open_tab }
import ./chronicle { Chronicle }
import ./marlowes { alfie, gus, hugo, mabel, piano_years, priya, sadie, umar, walt }
import ./memory { Memory }
import ./plan { Plan }
import ./visits { open_game }

with test_tabs

test "the album starts empty, and says how to fill it" {
  tab = open_tab("/")
  tab.click("Album")
  expect tab.has_text(css(".empty"), "no photographs") and tab.is_disabled("Print")
}

test "each portrait has the people and the crowns of its own year" {
  tab = open_game(piano_years(4))
  tab.click("Album")
  expect tab.texts(css(".year")) == ["1964", "1965", "1966", "1967"]
  expect tab.count(css("[data-year='1965'] .sitter")) == 8
  expect tab.count(css("[data-year='1966'] .sitter")) == 9
  expect tab.count(css("[data-year='1966'] [data-name=Gus] .crown")) == 0
  expect tab.count(css("[data-year='1967'] [data-name=Gus] .crown.role-entertainer")) == 1
}

test "following someone shows only their dinners and their captions" {
  tab = open_game(piano_years(4))
  tab.click("Album")
  tab.type("Follow", "Follow Cleo")
  expect tab.texts(css(".year")) == ["1966", "1967"]
  expect tab.texts(css("figcaption p"))[0]
    .starts_with("Cleo sat down with the family for the first time.")
  expect tab.count(css("figcaption p")) == 2
  expect tab.attribute(css("[data-year='1966'] .veil + .sitter"), "data-name") == "Cleo"

  tab.type("Follow", "Follow everyone")
  expect tab.count(css(".year")) == 4 and tab.count(css(".veil")) == 0
}

test "a child's title page charts the tokens that the ledgers showed" {
  tab = open_game([])
  tab.type("Job for Gus", "piano")
  var totals = List<Text>(), sum = 0
  for year in 1964..=1967 {
    tab.click("Serve dinner")
    tab.click("Skip to the photograph")
    names = tab.texts(css(".ledger tbody td:nth-child(2)"))
    var won = 0
    for row, tokens in tab.texts(css(".ledger tbody td:nth-child(4)")) {
      if names[row] == "Gus" { won += tokens.to_int() else panic("not a number") }
    }

    totals.push("{won}")
    sum += won
    tab.click("On to {year + 1}")
  }

  tab.click("Album")
  tab.type("Follow", "Follow Gus")
  expect tab.texts(css(".life h3")) == ["How shy Gus became the family's entertainer"]
  expect tab.texts(css(".childhood .total")) == totals
  expect tab.texts(css("[data-age='7'] .total")) == totals[..1]
  expect tab.texts(css(".life li")) == ["Entertainer {sum}", "Dreamer 0"]

  // The bars are in proportion to their totals.
  heights = tab.bounding_boxes(css(".childhood rect.role-entertainer")).map(box => box.height)
  units = List.filled_by(4, i => heights[i] / (totals[i].to_float() else panic("not a number")))
  expect units.all(unit => (unit - units[0]).abs() < 0.1)
}

// At 5, Sadie wins 3 tokens for the debate, and 3 each for her song and her story.
test "the emblem under a bar is for the role that won most, over all of its turns" {
  var plan = Plan { seating: [alfie, hugo, umar, gus, priya, sadie, walt, mabel], teller: sadie }
  plan.assign(sadie, :debate)
  plan.assign(walt, :basting)
  tab = open_game([plan, plan])
  tab.click("Album")
  tab.type("Follow", "Follow Sadie")
  expect tab.texts(css("[data-age='5'] .total")) == ["9"]
  expect tab.count(css("[data-age='5'] .best.role-entertainer")) == 1
}

test "the page shows each person the captions from their own memory" {
  var plan = Plan { seating: [umar, gus, priya, alfie, mabel, walt, hugo, sadie], teller: hugo }
  plan.assign(gus, :piano)
  plan.assign(umar, :dishes)
  plan.assign(alfie, :basting)
  plans = List.filled(4, plan)
  chronicle = Chronicle(1, plans)

  tab = open_game(plans)
  tab.click("Album")
  for person in chronicle.family.people {
    memory = Memory(chronicle, person.id)
    tab.type("Follow", "Follow {person.name}")
    expect tab.texts(css("figcaption p"))
      == [1964, 1965, 1966, 1967].filter_map(year => captions.caption(memory, year)?.text)
  }
}
