import test_tabs { BrowserTab, css, open_tab, wait }
import ./chronicle { Chronicle }
import ./marlowes { piano_years, quiz_years }
import ./sample { plans_of, played }
import ./visits { open_game }

with test_tabs

fn narration(tab: BrowserTab) -> Text { tab.texts(css(".narration p")).join("") }

fn skip_to(tab: BrowserTab, opening: Str) {
  while not narration(tab).starts_with(opening) { tab.click("Next") }
}

test "a dinner plays by itself, pauses, and ends with the photograph" {
  tab = open_tab("/")
  tab.click("Serve dinner")
  expect narration(tab) == "Everybody sits down." and tab.count(css(".token.won")) == 0
  wait(1.5s)
  expect narration(tab) == "Umar made eleven puns about soup. Priya and Mabel laughed."
  expect tab.texts(css(".bubble")) == ["Souper. Simply souper."]
  expect tab.texts(css(".narration .won")) == ["3 tokens"] and tab.count(css(".token.won")) == 3

  tab.click("Pause")
  wait(1m)
  expect narration(tab).starts_with("Umar")
  tab.click("Play")
  wait(1m)
  expect tab.is_visible("On to 1965")
}

test "whoever is washing up, or in bed, leaves the table for that course" {
  tab = open_tab("/")
  tab.type("Wash up", "Alfie")
  tab.type("Tell the story", "Priya")
  tab.click("Serve dinner")
  skip_to(tab, "Mabel")
  expect tab.count(css(".sitter[data-place=table]")) == 8
  skip_to(tab, "Hugo")
  expect tab.attribute(css(".sitter[data-place=kitchen]"), "data-name") == "Alfie"
  skip_to(tab, "Priya told a story")
  expect tab.count(css(".sitter[data-place=table]")) == 7
  expect tab.attribute(css(".sitter[data-place=bed]"), "data-name") == "Sadie"
  expect tab.count(css(".token")) == 15 and tab.count(css(".token.won")) == 15
}

test "a wish that's noticed but wins nothing gets a glance, in the narration and the caption" {
  tab = open_tab("/")
  tab.type("Job for Gus", "wishbone")
  tab.type("Tell the story", "Mabel")
  tab.type("Wash up", "Alfie")
  tab.click("Serve dinner")
  skip_to(tab, "Gus")
  told = "Gus pulled the wishbone and wished out loud. It got no more than a glance."
  expect narration(tab) == told
  tab.click("Skip to the photograph")
  expect tab.texts(css("figcaption p")).has("At 7, shy {told}")
}

test "the narration doesn't say that anyone looked at the snow when nobody did" {
  tab = open_tab("/")
  tab.type("Wash up", "Walt")
  tab.click("Serve dinner")
  skip_to(tab, "Alfie")
  expect narration(tab).ends_with("snow. Nobody looked up.")
    and not narration(tab).contains("look at")
}

test "a crown appears with the turn that wins it, and not before" {
  tab = open_game(piano_years(3))
  tab.click("Serve dinner")
  while not narration(tab).starts_with("Gus") {
    expect tab.count(css("[data-name=Gus] .crown")) == 0
    tab.click("Next")
  }

  expect tab.count(css("[data-name=Gus] .crown.role-entertainer")) == 1
  expect tab.is_visible("Gus is now the family's entertainer!")
}

test "the narration tells of a lesson, and of no other turn as one" {
  tab = open_game(quiz_years(1))
  tab.click("Serve dinner")
  skip_to(tab, "Hugo")
  expect tab.texts(css(".narration .lesson"))
    == ["Walt nodded along during the soup, for Hugo's second lesson as the scholar."]
  tab.click("Next")
  expect not narration(tab).contains("lesson")
}

test "a crown is handed down with the turn that wins it, and the photograph tells both sides" {
  tab = open_game(quiz_years(4))
  tab.click("Serve dinner")
  while not narration(tab).starts_with("Hugo") {
    expect tab.count(css("[data-name=Walt] .crown")) == 1
    tab.click("Next")
  }

  expect narration(tab).ends_with("Walt handed the scholar's crown to Hugo.")
  expect tab.count(css("[data-name=Walt] .crown")) == 0

  tab.click("Skip to the photograph")
  if each(false, true) { tab.click("Album") }
  shown = tab.texts(css("[data-year='1968'] figcaption p"))
  expect shown.any(it => it.ends_with("Now Hugo was the family's scholar, as Walt had been."))
  expect shown.any(
    it => it.ends_with(
      "Walt handed the scholar's crown to Hugo. Walt thought back to 1964, when Hugo disqualified the whole table from the quiz."
    )
  )
  expect tab.count(css("[data-year='1968'] [data-name=Hugo] .crown.role-scholar")) == 1
  expect tab.count(css("[data-year='1968'] [data-name=Walt] .crown")) == 0
}

test "the speech bubble is over the speaker" {
  tab = open_tab("/")
  tab.resize(1280, 800)
  tab.click("Serve dinner")
  skip_to(tab, "Hugo")
  (bubble, hugo) = (tab.bounding_box(css(".bubble")), tab.bounding_box(css("[data-name=Hugo]")))
  expect hugo.x < bubble.x + bubble.width / 2.0 < hugo.x + hugo.width
}

fn scrolled(tab: BrowserTab) -> F64 { -tab.bounding_box(css("#top")).y }

test "in a short window, the narration and its buttons stay where they were scrolled to" {
  (width, height) = each((844, 340), (640, 400))
  is_pressed = each(false, true)
  tab = open_tab("/")
  tab.resize(width, height)
  tab.click("Serve dinner")
  wait(1.5s)
  tab.scroll_by(css(".heading"), 0.0, 1000.0)
  before = scrolled(tab)
  expect before > 100.0

  for speaker in ["Walt", "Mabel", "Priya"] {
    if is_pressed { tab.click("Next") } else { wait(3s) }
    expect narration(tab).starts_with(speaker) and scrolled(tab) == before
    for box in tab.bounding_boxes(css(".narration, .playback button")) {
      expect box.y >= 0.0 and box.y + box.height <= F64(height)
    }
  }
}

// A handing down has the longest narration, and the fullest table has the widest room.
type Sample = handing_down | fullest_table

// Serves a dinner and pauses it before the first turn, and returns who takes each turn.
fn serve_paused(sample: Sample, width: Int, height: Int) -> (BrowserTab, List<Text>) {
  (seed, history, at) = match sample {
    :handing_down => (u32(1), Chronicle(1, quiz_years(5)), 4)
    :fullest_table => (u32(13), played(:busily, 13), 17)
  }

  plans = plans_of(history)
  tab = open_game(plans[..at], seed: seed, next: plans[at])
  tab.resize(width, height)
  tab.click("Serve dinner")
  tab.click("Pause")
  dinner = history.evenings[at].dinner
  expect sample != :fullest_table or dinner.guests.size == 14
  (tab, dinner.turns.map(turn => copy dinner.guests[turn.seat].person.name))
}

// At the very foot of the page, it would also move if a turn's narration made it shorter.
test "no turn moves the page up or down, wherever it's scrolled to" {
  set_time_limit(3m)
  (width, height) = each((844, 340), (640, 400), (568, 200), (320, 480))
  (tab, speakers) = serve_paused(each(Sample.all), width, height)
  from_foot = each(0.0, 40.0, 1000.0)
  for speaker in speakers {
    tab.focus("Next")
    tab.scroll_by(css("body"), 0.0, 1000.0)
    tab.scroll_by(css("body"), 0.0, -from_foot)
    before = scrolled(tab)
    tab.fire_event("Next", "click")
    expect narration(tab).starts_with(speaker) and scrolled(tab) == before
  }
}

test "on a narrow screen, each speaker and their bubble slide into view" {
  set_time_limit(2m)
  (tab, speakers) = serve_paused(each(Sample.all), each(320, 390, 640), 800)
  tab.set_reduced_motion(true)
  for speaker in speakers {
    tab.click("Next")
    stage = tab.bounding_box(css("#stage"))
    for target in [".bubble", ".sitter[data-name={speaker}]"] {
      box = tab.bounding_box(css(target))
      expect stage.x <= box.x and box.x + box.width <= stage.x + stage.width
    }
  }
}
