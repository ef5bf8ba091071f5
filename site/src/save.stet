// How a game is kept in the browser, and the notice that the player is owed if it can't be read.
import json { Json }
import storage
import ./plan { Plan }

// `plans` has one for each dinner that's been served, and `draft` is for the next.
pub data Saved {
  surname: Text = "Marlowe",
  seed: u32 = 1,
  plans: List<Plan> = [],
  draft: Plan = Plan {},
}

pub Saved is Json

// The saved game. `on.outside_change` runs when another tab changes it.
pub helper slot(on.outside_change) {
  live store = storage.slot("family", Saved {}, on.outside_change: on.outside_change())

  // Saving the new family hides that the old one was lost, so this flag remembers it.
  live loss_flag = storage.slot("family.lost", false)

  // A tab that already has the family open keeps it, even if the save becomes unreadable.
  live is_lost = @store.is_unreadable and @store.found is none
  live has_dined = not @store.value.plans.is_empty()

  pub live value = @store.value
  pub live is_loss_shown = @is_lost or (@loss_flag.value and not @has_dined)

  // The game saves only through this, so it needn't know about the notice.
  pub fn change(make_change: pure fn(edit Saved)) {
    if @is_lost {
      set_loss_flag(true)
    } else if @has_dined {
      // If the old save has been put back, "New family" mustn't bring the notice back too.
      set_loss_flag(false)
    }

    @store.change(make_change)

    // Serving a dinner ends the notice.
    if @has_dined { set_loss_flag(false) }
  }

  // The new family is saved, or a reload would find the unreadable text and say so again. A slot
  // doesn't write a value that's still its default, so it's saved with the table as it's `laid`.
  pub fn dismiss_loss(laid: Plan) {
    if @is_lost { @store.change(saved => saved.draft = copy laid) }
    set_loss_flag(false)
  }

  fn set_loss_flag(is_raised: Bool) {
    if @loss_flag.value != is_raised { @loss_flag.set(is_raised) }
  }
}
