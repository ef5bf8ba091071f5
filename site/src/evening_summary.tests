import test_tabs { BrowserTab, css, open_tab }
import ./sample { played }
import ./visits { open_busy_game }

with test_tabs

// The seats are Priya, Umar, Mabel, Sadie, Gus, Hugo, Walt and Alfie.
fn after_first_dinner() -> BrowserTab {
  tab = open_tab("/")
  tab.type("Job for Gus", "piano")
  tab.type("Wash up", "Alfie")
  tab.click("Serve dinner")
  tab.click("Skip to the photograph")
  tab
}

fn column(tab: BrowserTab, number: Int) -> List<Text> {
  tab.texts(css(".ledger tbody td:nth-child({number})"))
}

test "the ledger accounts for each adult's three tokens" {
  tab = after_first_dinner()
  expect column(tab, 2) == ["Umar", "Walt", "Mabel", "Priya", "Sadie", "Gus", "Gus", "Hugo"]
  expect column(tab, 4) == ["3", "3", "0", "2", "2", "3", "0", "2"]

  // Alfie misses the pudding, so the only turn that he's near enough to notice is Walt's.
  expect column(tab, 5) == [
    "Priya 2, Mabel 1", "Alfie 3", "Nobody", "Umar 1, Mabel 1", "Umar 1, Mabel 1",
    "Priya 1, Umar 1, Walt 1", "Nobody", "Walt 2",
  ]
}

test "the ledger ends with the story, and says who stole it" {
  tab = open_tab("/")
  tab.type("Job for Gus", "piano")
  tab.click("Ask Gus for the story")
  tab.click("Serve dinner")
  tab.click("Skip to the photograph")
  expect [1, 2, 3, 4, 5].filter_map(number => column(tab, number).last())
    == ["Story", "Gus", "Dreamer", "0", "Upstaged by Alfie"]
}

test "the photograph shows the tokens over the heads of those who won them" {
  tab = after_first_dinner()
  halos = ["Priya", "Umar", "Mabel", "Sadie", "Gus", "Hugo", "Walt", "Alfie"].map(name => {
    column_of = tab.bounding_box(css(".sitter[data-name={name}]"))
    tab.bounding_boxes(css(".token"))
      .count(token => column_of.x < token.x + token.width / 2.0 < column_of.x + column_of.width)
  })

  expect halos == [2, 3, 0, 2, 3, 2, 3, 0]
}

test "each child gets a caption, and next year's cards count the tokens" {
  tab = after_first_dinner()
  expect tab.texts(css("figcaption p")) == [
    "At 10, Hugo introduced an invisible friend. Only Walt went misty.",
    "Handed a job, shy Gus played the piano. Priya, Umar and Walt applauded. Gus also explained how to live on the moon, unnoticed.",
    "At 4, Sadie put on a puppet show with two socks. Umar and Mabel applauded.",
  ]

  // Hugo's tokens were for Alfie's role, so they bring him no nearer to one of his own.
  tab.click("On to 1965")
  expect tab.texts(css(".progress")) == ["Entertainer 3 of 18", "Entertainer 2 of 18"]
  expect tab.attribute(css("[data-name=Gus] progress"), "value") == "3"

  tab.click("How Gus chooses")
  expect tab.texts(css(".child[data-name=Gus] .pulls li"))
      .filter(it => it.contains("Entertainer") or it.contains("Dreamer"))
    == ["Entertainer leaning 1 + attention 3", "Dreamer leaning 4 − neglect 3"]
}

test "a caption says that nobody looked up only where the card said that nobody would" {
  tab = open_tab("/")
  tab.type("Job for Gus", "debate")
  tab.type("Tell the story", "Mabel")
  tab.type("Wash up", "Alfie")
  expect tab.texts(css(".child[data-name=Gus] .prospects small"))
    == ["No grown-up is close enough to notice.", "Every grown-up will notice."]

  tab.click("Serve dinner")
  tab.click("Skip to the photograph")
  expect tab.texts(css("figcaption p")).filter(it => it.contains("Gus")) == [
    "At 7, shy Gus explained how to live on the moon. Nobody looked up. Gus also opened the debate by disagreeing with everyone, but got no more than a glance.",
  ]

  // The ledger is only about tokens, so it has the same word for both turns.
  (names, sources) = (column(tab, 2), column(tab, 5))
  expect List
      .filled_by(names.size, row => "{names[row]}: {sources[row]}")
      .filter(it => it.starts_with("Gus"))
    == ["Gus: Nobody", "Gus: Nobody"]
}

test "the children who won nothing look glum in the photograph" {
  tab = open_tab("/")
  tab.click("Serve dinner")
  tab.click("Skip to the photograph")
  glum = ["Hugo", "Gus", "Sadie"].map(name => tab.count(css("[data-name={name}] .mood-glum")))
  expect glum == [1, 1, 0] and tab.count(css(".mood-glum")) == 2
}

test "the ledger has room for all four of those who applaud the piano" {
  tab = open_tab("/")
  tab.resize(1280, 800)
  tab.type("Job for Gus", "piano")
  tab.click("Serve dinner")
  tab.click("Skip to the photograph")
  expect not tab.overflows_horizontally(css("td", text: "Priya 1, Umar 1, Walt 1, Alfie 1"))
}

test "a family's busiest dinner has every turn in the ledger, and no text cut off, at any width" {
  set_time_limit(2m)
  seed = u32(each(0, 1, 13))
  dinners = played(:busily, seed).evenings.map(evening => copy evening.dinner)
  busiest = dinners.max_by(it => it.gifts.size + it.turns.size) else panic("a game has dinners")
  tab = open_busy_game(seed, busiest.year - 1964)
  tab.click("Serve dinner")
  tab.click("Skip to the photograph")
  for width in [1920, 1280, 1024, 800, 700, 390] {
    tab.resize(width, 600)
    expect tab.count(css(".ledger tbody .role-name")) == busiest.turns.size
    expect not tab.overflows_horizontally(css(".ledger :is(td, th), figcaption p, html"))
  }
}
