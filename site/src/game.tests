import test_tabs { BrowserTab, css, open_tab }

with test_tabs

const message = "Your saved family couldn't be read, so this is a new one."

test "the player is told of a save that can't be read, until dinner is served" {
  tab = open_tab("/")
  expect tab.is_visible("The Marlowe family, 1964") and not tab.is_visible(message)

  tab.store(:local, "family", "not a family")
  tab.reload()
  expect tab.is_visible("The Marlowe family, 1964") and tab.is_visible(message)

  tab.click("Serve dinner")
  expect not tab.is_visible(message)
  tab.reload()
  expect tab.is_visible("The Marlowe family, 1965") and not tab.is_visible(message)
  expect tab.stored(:local, "family.unread") == "not a family"
}

table Damage  | text: Str {
  not_json    | "not a family"
  blank       | ""
  cut_short   | `{"seed": 7, "plans": [{"seating": [5, 0`
  wrong_shape | `[1, 2]`
  wrong_seed  | `{"seed": -1}`
  unknown_job | `{"plans": [{"jobs": [[6, "trombone"]]}]}`
}

type Step = damage(Damage) | restore | reload | plan | new_family | dismiss | serve | take_back
type Steps = List<Step> where it.size <= 12

fn Step.play(self, tab: BrowserTab) {
  match self {
    :damage(damage) => tab.store(:local, "family", damage.text)
    :restore => tab.store(:local, "family", `{"surname": "Okafor", "seed": 7, "plans": [{}]}`)
    :reload => tab.reload()
    :plan => tab.type("Wash up", if tab.value("Wash up") == "" { eldest(tab) } else { "Nobody" })
    :new_family => {
      tab.click("New family")
      tab.type("Surname", "Novak")
      tab.click("Lay the table")
    }
    :dismiss => if tab.is_visible(message) { tab.click("Dismiss") }
    :serve | :take_back => {
      tab.click("Serve dinner")
      tab.click("Skip to the photograph")
      tab.click(
        if self == :serve { css("#onward") } else { css("button", text: "Try this year again") }
      )
    }
  }
}

fn eldest(tab: BrowserTab) -> Text { tab.texts(css("select[aria-label='Wash up'] option"))[1] }

// The steps are taken in one tab, while another looks on.
fn check_steps(steps: [Step]) {
  (tab, other) = (open_tab("/"), open_tab("/"))
  var is_owed = false, lost: Text? = none
  for step in steps {
    step.play(tab)
    match step {
      :damage(damage) => (is_owed, lost) = (true, damage.text)
      :restore => (is_owed, lost) = (false, none)
      :dismiss | :serve | :take_back => is_owed = false
      :reload | :plan | :new_family => {}
    }

    expect tab.is_visible(message) == is_owed and other.is_visible(message) == is_owed
    expect lost is none or ["family", "family.unread"].any(key => tab.stored(:local, key) == lost)
  }
}

test "the message outlasts anything but a dismissal or a dinner, and the old text is kept" {
  check_steps([
    :damage(each(Damage.all)), :reload, each(Step.plan, :new_family, :reload), :reload,
    each(Step.dismiss, :take_back), :reload,
  ])
}

test "whatever the player does, the message shows just while it's owed" (steps: Steps) {
  set_time_limit(2m)
  check_steps(steps)
}
