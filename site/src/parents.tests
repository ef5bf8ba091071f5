// What parents make of a crowning, as it's read by following them in the album.
import test_tabs { BrowserTab, css }
import ./marlowes { alfie, gus, hugo, mabel, piano_years, priya, quiz_years, sadie, umar, walt }
import ./plan { Plan }
import ./sample { plans_of, played }
import ./visits { open_busy_game, open_game }

with test_tabs

fn read(tab: BrowserTab, name: Str, year: Int) -> Text {
  tab.click("Album")
  tab.type("Follow", "Follow {name}")
  tab.texts(css("[data-year='{year}'] figcaption p")).join("")
}

const walt_on_gus = "Walt's son Gus was now the family's entertainer. Walt thought back to 1964, when Gus played the piano."

test "a crowning ends both parents' captions, and nobody else's" {
  tab = open_game(piano_years(4))
  expect read(tab, "Mabel", 1967)
    == "Mabel, the family's helper, fixed the wobbly table leg between mouthfuls. Only Cleo said thank you. Mabel rose to the bait when Sadie came to dinner in rubber boots. Mabel's son Gus was now the family's entertainer. Mabel thought back to 1964, when Gus played the piano."
  expect read(tab, "Walt", 1967).ends_with(walt_on_gus)
  expect read(tab, "Priya", 1967)
    == "Priya, the family's peacemaker, offered a timely change of subject. Only Umar softened. Priya applauded when Gus played the piano."
  expect read(tab, "Umar", 1967)
    == "Umar, the family's joker, made eleven puns about soup. Only Priya laughed. Umar applauded when Gus played the piano."
  expect read(tab, "Gus", 1967)
    == "Gus played the piano. Priya, Umar, Cleo and 3 others applauded. It began the same way in 1964, with a shy child of 7. Now Gus was the family's entertainer."
}

test "a crowning doesn't bring the parents' captions under the photograph" {
  tab = open_game(piano_years(4))
  expected = ["Gus", "Hugo", "Idris", "Sadie"].map(name => read(tab, name, 1967))
  expect read(tab, "everyone", 1967) == expected.join("")
}

test "a daughter's crowning is told in its own year, and not in those before it" {
  tab = open_game(piano_years(7))
  expect read(tab, "Mabel", 1970).ends_with(
    "Mabel's daughter Sadie was now the family's rebel. Mabel thought back to 1966, when Sadie went on strike under the table."
  )
  expect read(tab, "Mabel", 1968)
    == "Mabel, the family's helper, remembered who couldn't eat what. Only Cleo said thank you. Mabel rose to the bait when Sadie refused the sprouts on principle."
  expect read(tab, "Mabel", 1969)
    == "Mabel, the family's helper, filled every glass before it was empty. Only Cleo said thank you. Mabel rose to the bait when Sadie went on strike under the table."
}

test "a caption that already has the deed gives the child's age" {
  tab = open_game(piano_years(4)
    .map(plan => Plan { ..plan, seating: [priya, umar, mabel, gus, sadie, hugo, walt, alfie] }))
  expect read(tab, "Mabel", 1967).ends_with(
    "Mabel applauded when Gus played the piano. Mabel's son Gus was now the family's entertainer. Mabel thought back to 1964, when Gus was 7."
  )
  expect read(tab, "Walt", 1967).ends_with(walt_on_gus)
}

test "so does one that has the same words for someone else's turn" {
  var plans = piano_years(4)
  plans[0].assign(walt, :dishes)
  plans[3].assign(sadie, :piano)
  plans[3].assign(gus, :dishes)
  plans[3].teller = gus
  expect read(open_game(plans), "Walt", 1967).ends_with(
    "Walt applauded when Sadie offered to play any tune on the piano. Walt's son Gus was now the family's entertainer. Walt thought back to 1965, when Gus was 8."
  )
}

test "a parent who married in shares in a crowning, and an aunt and uncle don't" {
  tab = open_game(List.filled(13, Plan {}))
  expect read(tab, "Cleo", 1976)
    == "Cleo went misty when Idris introduced an invisible friend. Cleo's son Idris was now the family's dreamer. Cleo thought back to 1971, when Idris explained how to live on the moon."
  expect read(tab, "Umar", 1976).ends_with(
    "Umar's son Idris was now the family's dreamer. Umar thought back to 1971, when Idris explained how to live on the moon."
  )
  expect read(tab, "Mabel", 1976)
    == "Mabel, the family's helper, fixed the wobbly table leg between mouthfuls. Only Walt said thank you. Mabel applauded when Sadie waltzed round the room with the hat stand."
  expect read(tab, "Walt", 1976)
    == "Walt, the family's scholar, cited the encyclopedia by volume and page. Gus and Umar looked impressed. Walt applauded when Sadie waltzed round the room with the hat stand."
}

const mabel_on_hugo = "Mabel's son Hugo was now the family's scholar. Mabel thought back to 1964, when Hugo disqualified the whole table from the quiz."

test "a parent who handed the role down only thinks back" {
  tab = open_game(quiz_years(5))
  expect read(tab, "Walt", 1968).ends_with(
    "Walt handed the scholar's crown to Hugo. Walt thought back to 1964, when Hugo disqualified the whole table from the quiz."
  )
  expect read(tab, "Mabel", 1968).ends_with(mabel_on_hugo)
}

test "a pupil who wins another role has the lesson told first, and their mentor keeps the crown" {
  tab = open_game(piano_years(3))
  tab.focus("Move Gus")
  for key in ["space", "right", "space"] { tab.press(key) }
  tab.type("Mentor for Gus", "Walt")
  tab.type("Job for Gus", "quiz")
  tab.click("Ask Gus for the story")
  tab.click("Serve dinner")
  tab.click("Skip to the photograph")
  shown = tab.texts(css("figcaption p"))
  tab.click("On to 1968")
  expect tab.texts(css(".holders li"))[1] == "Scholar Walt"

  (pupil, mentor) = (read(tab, "Gus", 1967), read(tab, "Walt", 1967))
  expect pupil
    == "Gus had his first lesson as the scholar during the soup, while Walt whispered the cues. Gus told a story and did all the voices. Priya, Umar, Cleo and 3 others applauded. It began in 1964, when a shy child of 7 played the piano. Now Gus was the family's entertainer. Gus also set a fiendish quiz."
  expect mentor
    == "Walt looked impressed when Gus set a fiendish quiz. Walt gave Gus his first lesson as the scholar, and whispered the cues. {walt_on_gus}"
  expect shown.has(pupil) and shown.has(mentor)
}

test "a chore comes between a handing down and the thinking back, and doesn't lower the caption" {
  var plans = quiz_years(5)
  plans[4].assign(walt, :dishes)
  tab = open_game(plans)
  expect read(tab, "Walt", 1968)
    == "Walt looked impressed when Hugo set a fiendish quiz. Walt gave Hugo his fifth lesson as the scholar, and looked on with pride. Walt handed the scholar's crown to Hugo. Walt spent the pudding course in the kitchen, washing up. Walt thought back to 1964, when Hugo disqualified the whole table from the quiz."

  expected = ["Hugo", "Walt", "Gus", "Priya", "Sadie"].map(name => read(tab, name, 1968))
  expect read(tab, "everyone", 1968) == expected.join("")
}

test "two children who are crowned at one dinner are told of in order" {
  var plans = quiz_years(5)
  for edit plan in plans { plan.assign(gus, :piano) }
  expect read(open_game(plans), "Mabel", 1968).ends_with(
    "{mabel_on_hugo} Mabel's son Gus was now the family's entertainer. Mabel thought back to 1964, when Gus played the piano."
  )
}

test "a child who changes roles is crowned again" {
  tab = open_busy_game(30, 14)
  expect read(tab, "Priya", 1968).ends_with(
    "Priya's son Gus was now the family's rebel. Priya thought back to 1964, when Gus came to dinner in rubber boots."
  )
  expect read(tab, "Priya", 1977).ends_with(
    "Priya's son Gus was now the family's entertainer. Priya thought back to 1975, when Gus played the piano."
  )
}

test "a parent with nothing else to tell still gets a caption" {
  plans = plans_of(played(:with_mentors, 18))
  expect read(open_game(plans[..31], seed: 18), "Milo", 1994)
    == "Milo's daughter Bea was now the family's magician. Milo thought back to 1991, when Bea lost the queen of hearts and found her in the custard."
}

test "a parent who was in the kitchen for the crowning says nothing of it, then or later" {
  var plans = piano_years(5)
  plans[3].assign(mabel, :dishes)
  tab = open_game(plans)
  expect read(tab, "Mabel", 1967)
    .ends_with("Mabel spent the pudding course in the kitchen, washing up.")
  expect not (read(tab, "Mabel", 1967) + read(tab, "Mabel", 1968)).contains("Gus")
  expect read(tab, "Walt", 1967).ends_with(walt_on_gus)
}

test "a crowning comes after a chore in another course" {
  var plans = piano_years(4)
  plans[3].assign(walt, :basting)
  expect read(open_game(plans), "Walt", 1967).ends_with("basting the bird. {walt_on_gus}")
}

test "a parent thinks back only to a turn that they saw, if there was one" {
  (years_washing_up, recalled) = each(
    (1, " Mabel thought back to 1965, when Gus offered to play any tune on the piano."),
    (3, ""),
  )
  var plans = piano_years(4)
  for at in 0..years_washing_up { plans[at].assign(mabel, :dishes) }
  tab = open_game(plans)
  expect read(tab, "Mabel", 1967)
    .ends_with("Mabel's son Gus was now the family's entertainer.{recalled}")
  expect read(tab, "Walt", 1967).ends_with(walt_on_gus)
}
