// The dinner screen, which goes round from planning to watching to the photograph.
import icons { Icon }
import ./chronicle { Evening }
import ./evening_summary { EveningSummary }
import ./founding { first_year }
import ./game
import ./planner { Planner }
import ./playback { Playback }
import ./years { exposures }

pub view Dining() {
  if game.phase != :planning and game.history.evenings.last() is some(evening) {
    if game.phase == :watching { <During evening={evening}/> } else { <After evening={evening}/> }
  } else {
    <Before/>
  }
}

view Before() {
  <Heading year={game.year}>
    <button class="primary" on.click={game.serve()}>
      <Icon name={icons.utensils}/>"Serve dinner"
    </button>
  </Heading>
  <Planner/>
}

view During(evening: Evening) {
  <Heading year={evening.dinner.year}>
    <button class="primary" autofocus on.click={game.take_photograph()}>
      <Icon name={icons.camera}/>
      "Skip to the photograph"
    </button>
  </Heading>
  <Playback evening={evening} on.finish={game.take_photograph()}/>
}

view After(evening: Evening) {
  <Heading year={evening.dinner.year}>
    <button on.click={game.take_back()}><Icon name={icons.undo_2}/>"Try this year again"</button>
    <button class="primary" autofocus on.click={game.move_on()}>
      "On to {game.year}"<Icon name={icons.arrow_right}/>
    </button>
  </Heading>
  <EveningSummary evening={evening}/>
}

view Heading(year: Int, children: view()) {
  <header class="heading">
    <hgroup>
      <h2>"The {game.surname} family, {year}"</h2>
      <p>"Dinner {year - first_year + 1} of {exposures}"</p>
    </hgroup>
    <div class="row">children()</div>
  </header>
}
