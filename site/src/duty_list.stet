// A list that hands out a duty. Choosing one can take a job or a mentor from someone else.
import ./game
import ./plan { Plan }

// The plan before a list's latest choice, and as that choice left it.
data Choice { before: Plan, after: Plan }

// A closed list reports each option that the arrow keys pass over. So until the list is left, each
// choice replaces the last one, and gives back any job or mentor that it took.
pub view DutyList(label: Str, chosen: Str, children: view(), on.choose: Text) {
  var latest: Choice? = none

  fn choose(option: Text) {
    if @latest is some(choice) { game.give_back(choice.before, choice.after) }
    before = copy game.draft
    on.choose(option)
    @latest = Choice { before, after: game.draft }
  }

  <select aria-label={label} value={chosen} on.change={choose(value)} on.blur={@latest = none}>
    children()
  </select>
}
