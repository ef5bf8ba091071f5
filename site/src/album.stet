// The album, which can be read as a whole or by following one person through it.
import icons { Icon }
import ./captions
import ./family { Id }
import ./game
import ./life { Life }
import ./navigation
import ./photograph { Photograph }

pub view Album() {
  // Taking a dinner back can also take back the arrival of whoever was being followed.
  live people = game.history.family.people
  live subject = @people.first_where(person => person.id == navigation.followed)

  <header class="heading">
    <hgroup>
      <h2>"The {game.surname} album"</h2>
      <p>{game.history.evenings.size.with_noun("photograph", "photographs")}</p>
    </hgroup>
    <div class="row unprinted">
      <select
        aria-label="Follow"
        value={@subject?.name else ""}
        on.change={navigation.follow(@people.first_where(person => person.name == value)?.id)}
      >
        <option value="">"Follow everyone"</option>
        for person in @people {
          <option value={person.name}>"Follow {person.name}"</option>
        }
      </select>
      <button disabled={game.history.evenings.is_empty()} on.click={Window.print()}>
        <Icon name={icons.printer}/>"Print"
      </button>
    </div>
  </header>
  if @subject is some(person) {
    <Life person={person} history={game.history}/>
  }
  <Pages subject={@subject?.id}/>
}

view Pages(subject: Id?) {
  live attended = game.history.evenings.filter(
    evening => subject.map(id => evening.dinner.seat_of(id) is not none) else true
  )

  if @attended.is_empty() {
    <p class="empty">
      "There are no photographs here yet. One is taken at the end of each dinner."
    </p>
  } else {
    <div class="leaf-of-album pages">
      for evening in @attended key evening.dinner.year {
        <Photograph
          evening={evening}
          captions={captions_for(subject, evening.dinner.year)}
          focus={subject}
        />
      }
    </div>
  }
}

fn captions_for(subject: Id?, year: Int) -> List<captions.Caption> {
  id = subject else return captions.notable(game.memories, year)
  [captions.caption(game.memories[id], year) else return []]
}
