import test_tabs { css, open_tab }
import ./marlowes { piano_years }
import ./sample { played }
import ./visits { open_busy_game, open_game }

with test_tabs

const first_names = "From left to right: Priya, Umar, Mabel, Sadie, Gus, Hugo, Walt and Alfie"

test "a window under 600 pixels wide names everyone under the picture, and a wider one doesn't" {
  tab = open_tab("/")
  tab.click("Serve dinner")
  for screen in ["Skip to the photograph", "Album"] {
    tab.click(screen)
    for width in [1280, 600, 599, 390] {
      tab.resize(width, 800)
      expect tab.is_visible(css(".names")) == (width < 600)
    }

    expect tab.texts(css(".names")) == [first_names]
    (picture, line) = (tab.bounding_box(css(".print .scene")), tab.bounding_box(css(".names")))
    expect line.y > picture.y + picture.height - 5.0  // The print is a little askew.
    expect not tab.overflows_horizontally(css(".names, html"))
  }
}

test "the fullest table is named in its seating's order, with nothing cut off" {
  dinners = played(:busily, 13).evenings.map(evening => copy evening.dinner)
  fullest = dinners.max_by(dinner => dinner.guests.size) else panic("a game has dinners")
  names = fullest.guests.map(guest => copy guest.person.name)
  expect names.size == 14

  tab = open_busy_game(13, fullest.year - 1964)
  tab.resize(320, 800)
  tab.click("Serve dinner")
  tab.click("Skip to the photograph")
  expect tab.texts(css(".names"))
    == ["From left to right: {names[..13].join(", ")} and {names[13]}"]
  expect not tab.overflows_horizontally(css(".names, html"))
}

test "both photographs on the last page are named too" {
  tab = open_game(piano_years(36))
  tab.resize(390, 800)
  expect tab.is_visible(first_names) and tab.texts(css(".names")).size == 2
}
