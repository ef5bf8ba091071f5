// What's shown once the roll of film is used up.
import icons { Icon }
import ./cameo { Cameo }
import ./chronicle { Evening }
import ./family { Person, age_of_adulthood }
import ./founding { first_year }
import ./game
import ./life
import ./navigation
import ./photograph { Photograph }
import ./wording
import ./years { last_year }

pub view Ending() {
  live raised = game.history.family.people.filter(was_raised_here)
  live evenings = game.history.evenings
  live handed_down = @evenings.flat_map(handings_down)

  <header class="heading">
    <hgroup>
      <h2>"The {game.surname} family, {first_year} to {last_year}"</h2>
      <p>"That was the last picture on the roll."</p>
    </hgroup>
    <button id="onward" class="primary" on.click={navigation.follow(none)}>
      <Icon name={icons.book_image}/>"Open the album"
    </button>
  </header>
  <div class="leaf-of-album then-and-now">
    if @evenings is [first, .., last] {
      <Photograph evening={first} captions={[]}/>
      <Photograph evening={last} captions={[]}/>
    }
  </div>
  <p class="bulletin">{tally(@raised)}</p>
  <ul class="lives">
    for person in @raised {
      <li>
        <button class="plain card" on.click={navigation.follow(person.id)}>
          <Cameo person={person} age={game.history.last_age(person)}/>
          {life.title(person, game.history)}
        </button>
      </li>
    }
  </ul>
  if not @handed_down.is_empty() {
    <section class="card handed-down">
      <h3>"Handed down"</h3>
      <ul>
        for line in @handed_down { <li>{line}</li> }
      </ul>
    </section>
  }
}

fn handings_down(evening: Evening) -> List<Text> {
  dinner = evening.dinner
  evening.triumphs.filter_map(at => {
    turn = dinner.turns[at]
    mentor = dinner.guests[try evening.handed_down_by(at)].person
    pupil = dinner.guests[turn.seat].person
    "{dinner.year}: {wording.handing_down(mentor.name, turn.role, pupil.name)}"
  })
}

fn was_raised_here(person: Person) -> Bool {
  person.is_kin() and person.age_in(first_year) < age_of_adulthood
}

fn tally(raised: [Person]) -> Text {
  placed = raised.count(person => person.known_for() is not none)
  young = raised.count(person => person.has_time(last_year + 1))
  summary =
    "Of the {raised.size} children who were raised at this table, {placed} grew into a role."
  match young {
    0 => summary
    1 => "{summary} Another still has time."
    else => "{summary} Another {young} still have time."
  }
}
