// The rules of play, and the form that starts a new family.
import unicode
import widgets/dialog
import ./attention { tokens_per_adult }
import ./dinner { lessons_for_a_role, tokens_for_a_role }
import ./family { age_of_adulthood }
import ./game
import ./navigation
import ./plan { age_of_staying_up }
import ./years { exposures }

pub view Help(on.close) {
  <dialog.Dialog aria-label="How to play" class="help" on.close={on.close()}>
    <h2 tabindex="-1" autofocus>"How to play"</h2>
    <p>
      "You have one roll of film, and {exposures} yearly dinners in which to help each child find a place at the table."
    </p>
    <h3>"Attention"</h3>
    <p>
      "Each grown-up has {tokens_per_adult} tokens a dinner, and gives them to the turns that catch their eye. They favor their neighbors, and the role with a heart on their place card."
    </p>
    <h3>"Roles"</h3>
    <p>
      "You can't tell children what to want. Each year they try whatever appeals most, going by the leanings they were born with and the attention they've had. Two tokens make a role more appealing, and fewer make it less so."
    </p>
    <p>
      "A child who wins {tokens_for_a_role} tokens for a free role before turning {age_of_adulthood}, and who wants it, gets its paper crown. But whoever holds a role steals the attention for it while they're in the room, and so does another child who's trying it and is further along. Weddings and departures open more roles."
    </p>
    <h3>"What you decide"</h3>
    <ul>
      <li>
        <b>"Seats."</b>
        " A turn carries three chairs each way, but a shy child's carries only one. Drag people along the table, or press the handle under a place card and then choose where they go."
      </li>
      <li>
        <b>"Jobs."</b>
        " A job gives a child a turn in a role, in front of everyone. A kitchen chore takes someone out of the room for a course, which is the way to get round an uncle."
      </li>
      <li>
        <b>"The story."</b>
        " The teller gets an extra turn in their own manner, which carries to every seat. It can be stolen like any other."
      </li>
    </ul>
    <h3>"Mentors"</h3>
    <p>
      "On the card of a child of {age_of_staying_up} or more who has no role, you can choose a mentor from the grown-ups who hold one. Each mentor takes one pupil. Seat them side by side, and the pupil's turns in the mentor's role are coached while the mentor is in the room. Nobody steals a coached turn. The mentor takes no turn during that course, and their first token goes to the pupil."
    </p>
    <p>
      "A dinner with a coached turn is a lesson. From lesson {lessons_for_a_role} on, a coached turn hands the role down if the pupil chose it, it wins a token, and they have {tokens_for_a_role} in all. That leaves the mentor with no role, no turns but the story, and less reason to stay."
    </p>
    <footer><button class="primary" on.click={on.close()}>"Back to the table"</button></footer>
  </dialog.Dialog>
}

const longest_surname = 24

pub view NewFamily(on.close) {
  var typed = ""
  live surname = unicode.trim(@typed)
  live photographs = game.history.evenings.size

  fn begin() {
    if @surname.is_empty() { return }
    game.start_over(@surname)
    navigation.reset()
    on.close()
  }

  <dialog.Dialog aria-label="A new family" on.close={on.close()}>
    <form on.submit={begin()}>
      <h2>"A new family"</h2>
      <label>
        "Surname"
        <input autofocus autocomplete="off" maxlength={longest_surname} value={edit @typed}/>
      </label>
      if @photographs > 0 {
        <p class="alert warning">
          "The {game.surname} album, with its {@photographs.with_noun("photograph", "photographs")}, will be gone for good. Print it first if you'd like to keep it."
        </p>
      }
      <footer>
        <button type="button" on.click={on.close()}>"Cancel"</button>
        <button class="primary" disabled={@surname.is_empty()}>"Lay the table"</button>
      </footer>
    </form>
  </dialog.Dialog>
}
