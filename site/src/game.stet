// The game in progress, and the player's moves. save.stet keeps it in the browser.
import ./chronicle { Chronicle }
import ./family { Id }
import ./guests
import ./memory { Memory }
import ./plan { Plan }
import ./roles { Job }
import ./save { Saved }

// A dinner is saved as soon as it's served, so watching it is only a replay of the last evening.
pub type Phase = planning | watching | photograph

pub var phase = Phase.planning

live store = save.slot(on.outside_change: @phase = :planning)
live seed = @store.value.seed
live plans = @store.value.plans

pub live surname = @store.value.surname
pub live history = Chronicle(@seed, @plans)
pub live memories = @history.family.people.map(person => Memory(@history, person.id))
pub live year = @history.year()
pub live draft = @store.value.draft.fitted(@history.family, @year)
pub live seated = guests.seat(@history.family, @draft, @year)
pub live is_loss_shown = @store.is_loss_shown

pub fn dismiss_loss() { @store.dismiss_loss(@draft) }

fn revise(change: fn(edit Plan)) {
  var revised = copy @draft
  change(edit revised)
  @store.change(saved => saved.draft = copy revised)
}

pub fn reseat(seating: List<Id>) { revise(it => it.seating = copy seating) }

pub fn give_job(id: Id, job: Job?) {
  revise(it => if job is some(chosen) { it.assign(id, chosen) } else { it.excuse(id) })
}

pub fn give_chore(job: Job, id: Id?) {
  revise(it => if id is some(worker) { it.assign(worker, job) } else { it.cancel(job) })
}

pub fn give_mentor(pupil: Id, mentor: Id?) {
  revise(it => if mentor is some(id) { it.pair(pupil, id) } else { it.unpair(pupil) })
}

// Undoes a change to the jobs or the mentors. If another tab has changed them since, its work is
// kept.
pub fn give_back(before: Plan, after: Plan) {
  revise(it => {
    if it.jobs == after.jobs { it.jobs = copy before.jobs }
    if it.mentors == after.mentors { it.mentors = copy before.mentors }
  })
}

pub fn ask_for_story(teller: Id?) { revise(it => it.teller = teller) }

pub fn serve() {
  if @phase != :planning or @history.is_finished() { return }
  record([@draft])
  @phase = :watching
}

pub fn let_years_pass() {
  if @phase != :planning or @history.is_finished() { return }
  var future = copy @history
  record(future.coast(@draft))
  @phase = :photograph
}

pub fn take_photograph() { @phase = :photograph }

pub fn move_on() { @phase = :planning }

// Takes the last dinner back, and lays the table as it was.
pub fn take_back() {
  if @phase != :photograph { return }
  served = @plans.size
  @store.change(saved => {
    if saved.plans.size == served and saved.plans.pop() is some(plan) { saved.draft = plan }
  })

  @phase = :planning
}

pub fn start_over(new_surname: Str) {
  fresh = Saved { surname: new_surname, seed: u32(Random.below(1_000_000_000)) }
  @store.change(saved => saved = copy fresh)
  @phase = :planning
}

// Plans are dropped if another tab has moved the game on since they were made.
fn record(new_plans: [Plan]) {
  (family_seed, served) = (@seed, @plans.size)
  @store.change(saved => {
    if saved.seed == family_seed and saved.plans.size == served and new_plans.last() is some(last) {
      saved.plans.extend(new_plans)
      saved.draft = copy last
    }
  })
}
