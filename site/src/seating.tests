import test_tabs { BrowserTab, css, open_tab, wait }

with test_tabs

const as_laid: List<Text> = ["Priya", "Umar", "Mabel", "Sadie", "Gus", "Hugo", "Walt", "Alfie"]

fn cards(tab: BrowserTab) -> List<Text> { tab.texts(css(".seat-card b")) }

test "the keys move someone to another chair, which is still theirs after a reload" {
  tab = open_tab("/")
  expect cards(tab) == as_laid
  tab.focus("Move Gus")
  for key in ["space", "left", "left", "space"] { tab.press(key) }
  tab.reload()
  expect cards(tab) == ["Priya", "Umar", "Gus", "Mabel", "Sadie", "Hugo", "Walt", "Alfie"]

  // The third of eight chairs is a chair and a half to the left of the middle.
  expect tab.attribute(css(".sitter[data-name=Gus]"), "style")?.contains("(-132px)") == true
}

test "a move that's given up changes nothing" {
  tab = open_tab("/")
  tab.focus("Move Gus")
  for key in ["space", "left", "escape"] { tab.press(key) }
  expect cards(tab) == as_laid
  expect tab.attribute(css(".sitter[data-name=Gus]"), "style")?.contains("(44px)") == true
}

test "a place card shows its owner's job and the story" {
  tab = open_tab("/")
  tab.type("Job for Gus", "piano")
  tab.click("Ask Gus for the story")
  duties = ".sortable-row:nth-child(5) .duties"
  expect tab.count(css(".duties span")) == 2
  expect tab.attribute(css("{duties} :first-child[role=img]"), "aria-label") == "Play the piano"
}

test "on a phone the page fits, and the room starts with the children in view" {
  tab = open_tab("/")
  tab.resize(390, 800)
  tab.reload()
  expect not tab.overflows_horizontally(css("html"))
  gus = tab.bounding_box(css(".sitter[data-name=Gus]"))
  expect 100.0 < gus.x < 290.0
}

test "a person can be dragged by the head" {
  tab = open_tab("/")
  tab.resize(1280, 800)
  tab.point_at(css(".sortable-row:nth-child(1)"), 40.0, 80.0)
  tab.pointer_down()
  for x in [200.0, 300.0, 400.0, 480.0] {
    tab.point_at(css(".set"), x, 200.0)
    wait(300ms)
  }

  tab.pointer_up()
  wait(1s)
  expect cards(tab)[..4] == ["Umar", "Mabel", "Priya", "Sadie"]
}
