import test_tabs { BrowserTab, css, open_tab }
import ./roles { Job }
import ./visits { open_busy_game }

with test_tabs

test "the arrow keys can pass over a job or a worker that's already taken" {
  tab = open_tab("/")
  tab.type("Job for Hugo", "quiz")
  tab.focus("Job for Gus")
  for _ in 0..6 { tab.press("down") }
  expect tab.value("Job for Gus") == "piano" and tab.value("Job for Hugo") == "quiz"

  tab.type("Baste the bird", "Mabel")
  tab.focus("Wash up")
  for _ in 0..5 { tab.press("down") }
  expect tab.value("Wash up") == "Umar" and tab.value("Baste the bird") == "Mabel"
}

test "a job isn't given back once the list has been left, or over another tab's change" {
  tab = open_tab("/")
  tab.type("Job for Hugo", "piano")
  tab.type("Job for Gus", "piano")
  tab.focus("Wash up")
  tab.type("Job for Gus", "quiz")
  expect tab.value("Job for Hugo") == ""

  open_tab("/").type("Wash up", "Walt")
  tab.press("down")
  expect tab.value("Job for Gus") == "plates" and tab.value("Wash up") == "Walt"
}

test "the arrow keys can pass over a mentor who's already taken" {
  tab = open_tab("/")
  tab.type("Mentor for Hugo", "Walt")
  tab.focus("Mentor for Gus")
  for _ in 0..4 { tab.press("down") }
  expect tab.value("Mentor for Gus") == "Walt" and tab.value("Mentor for Hugo") == ""
  tab.press("down")
  expect tab.value("Mentor for Gus") == "Alfie" and tab.value("Mentor for Hugo") == "Walt"

  // Another tab's choice isn't undone by the next key.
  open_tab("/").type("Mentor for Hugo", "Priya")
  tab.press("up")
  expect tab.value("Mentor for Gus") == "Walt" and tab.value("Mentor for Hugo") == "Priya"
}

// A list that hands out jobs.
type Menu = job_for(name: Text) | worker_for(Job)

data Duty { worker: Text, job: Text }

fn Menu.label(self) -> Text {
  match self {
    :job_for(name) => "Job for {name}"
    :worker_for(job) => job.label
  }
}

// One half of this is blank if the list shows "No job" or "Nobody".
fn Menu.shown(self, tab: BrowserTab) -> Duty {
  match self {
    :job_for(name) => Duty { worker: name, job: tab.value(@label()) }
    :worker_for(job) => Duty { worker: tab.value(@label()), job: job.name }
  }
}

fn filled(duties: [Duty]) -> Set<Duty> {
  Set.of(duties.filter(duty => duty.worker != "" and duty.job != ""))
}

test "wherever the arrow keys stop in any list, only that option has changed the jobs" {
  set_time_limit(2m)
  tab = open_busy_game(u32(each(0..3)), each(0, 5, 23))
  menus = tab.texts(css(".child:has(select) h3")).map(name => Menu.job_for(name))
    + Job.all.filter(job => job.is_chore()).map(job => Menu.worker_for(job))

  for menu in menus {
    before = menus.map(it => it.shown(tab))
    options = tab.count(css("select[aria-label='{menu.label()}'] option"))
    tab.focus(menu.label())

    // This goes down to the last option, up to the first, and ends on one that isn't blank.
    for key in List.filled(options, "down") + List.filled(options, "up") + ["down"] {
      tab.press(key)
      chosen = menu.shown(tab)
      others = before.filter(duty => duty.worker != chosen.worker and duty.job != chosen.job)
      expect filled(menus.map(it => it.shown(tab))) == filled(others + [chosen])
    }
  }
}
