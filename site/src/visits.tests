// Opens the page on a game that's already under way.
import json
import test_tabs { BrowserTab, open_tab }
import ./plan { Plan }

pub fn open_game(plans: List<Plan>, seed: u32 = 1) -> BrowserTab {
  tab = open_tab("/")
  draft = json.encode(plans.last() else Plan {})
  tab.store(
    :local,
    "family",
    "\{\"seed\": {seed}, \"plans\": {json.encode(plans)}, \"draft\": {draft}}",
  )
  tab.reload()
  tab
}

// In the first family, this gives shy Gus the piano every year.
pub fn piano_years(count: Size) -> List<Plan> {
  var plan = Plan {}
  plan.assign(6, :piano)
  List.filled(count, plan)
}
