// Opens the page on a game that's already under way.
import json
import test_tabs { BrowserTab, open_tab }
import ./plan { Plan }
import ./sample { plans_of, played }

pub fn open_game(plans: List<Plan>, seed: u32 = 1, next: Plan? = none) -> BrowserTab {
  tab = open_tab("/")
  draft = json.encode(next else plans.last() else Plan {})
  tab.store(
    :local,
    "family",
    "\{\"seed\": {seed}, \"plans\": {json.encode(plans)}, \"draft\": {draft}}",
  )
  tab.reload()
  tab
}

// Opens `played(:busily, seed)` with the table laid for the dinner at this position.
pub fn open_busy_game(seed: u32, at: Size) -> BrowserTab {
  plans = plans_of(played(:busily, seed))
  open_game(plans[..at], seed: seed, next: plans[at])
}
