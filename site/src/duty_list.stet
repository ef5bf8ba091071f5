// A list that hands out a duty. Choosing one can take a job from someone else.
import ./family { Id }
import ./game
import ./roles { Job }

// The jobs before a list's latest choice, and as that choice left them.
data Choice { before: Map<Id, Job>, after: Map<Id, Job> }

// A closed list reports each option that the arrow keys pass over. So until the list is left, each
// choice replaces the last one, and gives back any job that it took.
pub view DutyList(label: Str, chosen: Str, children: view(), on.choose: Text) {
  var latest: Choice? = none

  fn choose(option: Text) {
    // If another tab has changed the jobs since, its work is kept.
    if @latest is some(choice) and choice.after == game.draft.jobs {
      game.restore_jobs(choice.before)
    }

    before = copy game.draft.jobs
    on.choose(option)
    @latest = Choice { before, after: game.draft.jobs }
  }

  <select aria-label={label} value={chosen} on.change={choose(value)} on.blur={@latest = none}>
    children()
  </select>
}
