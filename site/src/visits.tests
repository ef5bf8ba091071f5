// Opens the page on a game that's already under way.
import json
import test_tabs { BrowserTab, open_tab }
import ./dinner { Dinner }
import ./plan { Plan }
import ./sample { played_busily }

pub fn open_game(plans: List<Plan>, seed: u32 = 1, next: Plan? = none) -> BrowserTab {
  tab = open_tab("/")
  draft = json.encode(next else plans.last() else Plan {})
  tab.store(
    :local,
    "family",
    "\{\"seed\": {seed}, \"plans\": {json.encode(plans)}, \"draft\": {draft}}",
  )
  tab.reload()
  tab
}

// Opens `played_busily(seed)` with the table laid for the dinner at this position.
pub fn open_busy_game(seed: u32, at: Size) -> BrowserTab {
  plans = played_busily(seed).evenings.map(evening => plan_of(evening.dinner))
  open_game(plans[..at], seed: seed, next: plans[at])
}

pub fn plan_of(dinner: Dinner) -> Plan {
  var plan = Plan { seating: dinner.guests.map(guest => guest.person.id) }
  for guest in dinner.guests {
    if guest.job is some(job) { plan.assign(guest.person.id, job) }
    if guest.mentor is some(mentor) { plan.pair(guest.person.id, mentor) }
    if guest.is_teller { plan.teller = guest.person.id }
  }

  plan
}
