// Saving the game, sharing it between tabs, and the notice of a save that can't be read.
import test_tabs { BrowserTab, css, open_tab, wait }
import ./marlowes { piano_years }
import ./visits { open_game }

with test_tabs

test "a reload in the middle of dinner keeps that dinner, and the plan carries over" {
  tab = open_tab("/")
  tab.type("Job for Gus", "piano")
  tab.click("Serve dinner")
  wait(5s)
  tab.reload()
  expect tab.is_visible("The Marlowe family, 1965") and tab.value("Job for Gus") == "piano"
}

test "two tabs share one game, and neither loses the other's dinner" {
  (first, second) = (open_tab("/"), open_tab("/"))
  first.click("Serve dinner")
  second.click("Serve dinner")
  expect first.is_visible("The Marlowe family, 1966") and first.is_visible("Serve dinner")
  expect second.is_visible("The Marlowe family, 1965") and second.is_visible("Pause")
}

test "a save that can't be read gives a fresh game, and an impossible plan is repaired" {
  tab = open_tab("/")
  tab.store(:local, "family", "not a family")
  tab.reload()
  expect tab.is_visible("The Marlowe family, 1964")

  tab.store(
    :local,
    "family",
    `{"plans": [{"seating": [7, 7, 99], "jobs": [[0, "piano"]], "teller": 50}]}`,
  )
  tab.reload()
  tab.click("Album")
  expect tab.count(css(".sitter")) == 8 and tab.texts(css(".name-card"))[0] == "Sadie"
}

const message = "Your saved family couldn't be read, so this is a new one."

test "the player is told of a save that can't be read, until dinner is served" {
  tab = open_tab("/")
  expect tab.is_visible("The Marlowe family, 1964") and not tab.is_visible(message)

  tab.store(:local, "family", "not a family")
  tab.reload()
  expect tab.is_visible("The Marlowe family, 1964") and tab.is_visible(message)

  tab.click("Serve dinner")
  expect not tab.is_visible(message)
  tab.reload()
  expect tab.is_visible("The Marlowe family, 1965") and not tab.is_visible(message)
  expect tab.stored(:local, "family.unread") == "not a family"
}

table Damage  | text: Str {
  not_json    | "not a family"
  blank       | ""
  cut_short   | `{"seed": 7, "plans": [{"seating": [5, 0`
  wrong_shape | `[1, 2]`
  wrong_seed  | `{"seed": -1}`
  unknown_job | `{"plans": [{"jobs": [[6, "trombone"]]}]}`
}

type Step = damage(Damage) | restore | reload | plan | new_family | dismiss | serve | take_back

fn Step.play(self, tab: BrowserTab) {
  match self {
    :damage(damage) => tab.store(:local, "family", damage.text)
    :restore => tab.store(:local, "family", `{"surname": "Okafor", "seed": 7, "plans": [{}]}`)
    :reload => tab.reload()
    :plan => tab.type("Wash up", if tab.value("Wash up") == "" { eldest(tab) } else { "Nobody" })
    :new_family => {
      tab.click("New family")
      tab.type("Surname", "Novak")
      tab.click("Lay the table")
    }
    :dismiss => if tab.is_visible(message) { tab.click("Dismiss") }
    :serve => {
      tab.click("Serve dinner")
      expect not tab.is_visible(message)
      tab.reload()
    }
    :take_back => {
      tab.click("Serve dinner")
      tab.click("Skip to the photograph")
      tab.click("Try this year again")
    }
  }
}

fn eldest(tab: BrowserTab) -> Text { tab.texts(css("select[aria-label='Wash up'] option"))[1] }

// Each further text that can't be read gets a number.
const places_kept: List<Text> =
  ["family", "family.unread"] + List.filled_by(5, i => "family.unread.{i + 2}")

// The steps are taken in one tab, while another looks on. Damage is found on the next visit.
fn check_steps(steps: [Step]) {
  (tab, other) = (open_tab("/"), open_tab("/"))
  var is_owed = false, lost: Text? = none
  for step in steps {
    step.play(tab)
    if step is :damage(_) {
      for it in [tab, other] { it.reload() }
    }

    match step {
      :damage(damage) => (is_owed, lost) = (true, damage.text)
      :restore => (is_owed, lost) = (false, none)
      :dismiss | :serve | :take_back => is_owed = false
      :reload | :plan | :new_family => {}
    }

    expect tab.is_visible(message) == is_owed and other.is_visible(message) == is_owed
    expect lost is none or places_kept.any(key => tab.stored(:local, key) == lost)
  }
}

test "the message outlasts anything but a dismissal or a dinner, and the old text is kept" {
  set_time_limit(2m)
  check_steps([
    :damage(each(Damage.all)), :reload, :plan, :reload, :dismiss, :reload,
    :damage(:not_json), :new_family, :reload, :serve,
    :damage(:blank), :dismiss, :reload,
    :damage(:cut_short), :plan, :restore, :new_family,
  ])
}

// Taking a dinner back needs Chromium, which is too slow for hundreds of runs, so it's tried below.
type Steps = List<Step> where it.size <= 6 and not it.has(:take_back)

test "whatever the player does, the message shows just while it's owed" (steps: Steps) {
  set_time_limit(2m)
  check_steps(steps)
}

test "taking a dinner back doesn't bring the message back, whatever came before" {
  set_time_limit(2m)
  before = each(Step.reload, :plan, :new_family, :dismiss, :restore, :serve)
  check_steps([:damage(:not_json), before, :take_back, :reload])
}

test "a dinner ends the message for good, even if that save is then emptied" {
  tab = open_tab("/")
  tab.store(:local, "family", "not a family")
  tab.reload()
  tab.type("Job for Gus", "piano")
  expect tab.stored(:local, "family.lost") == "true"
  tab.click("Serve dinner")
  tab.store(:local, "family", `{}`)
  tab.reload()
  expect tab.is_visible("The Marlowe family, 1964") and not tab.is_visible(message)
}

test "the message goes even if the browser's storage is full" {
  tab = open_tab("/")
  tab.store(:local, "family", "not a family")
  tab.set_storage_full(true)
  tab.reload()
  tab.type("Job for Gus", "piano")
  expect tab.is_visible(message) and tab.value("Job for Gus") == "piano"
  tab.click(css(each("#onward", ".lost-save button")))
  expect not tab.is_visible(message) and tab.stored(:local, "family") == "not a family"
}

test "a tab that has the family open doesn't call it new when the save is damaged" {
  tab = open_game(piano_years(2))
  tab.store(:local, "family", "not a family")
  expect tab.is_visible("The Marlowe family, 1966") and not tab.is_visible(message)
  tab.type("Job for Gus", "quiz")
  tab.reload()
  expect tab.is_visible("The Marlowe family, 1966") and not tab.is_visible(message)
}

test "the focus goes to the main button when the message is dismissed" {
  tab = open_tab("/")
  tab.store(:local, "family", "not a family")
  tab.reload()
  tab.click("Dismiss")
  expect tab.is_focused("Serve dinner")
}
