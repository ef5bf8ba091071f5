// The dinner screen, which goes round from planning to watching to the photograph.
import icons { Icon }
import ./game
import ./planner { Planner }
import ./playback { Playback }
import ./years { exposures }
import ./founding

pub view Dining() {
  match (game.phase, game.history.evenings.last()) {
    (:watching, some(evening)) => {
      <Heading year={evening.dinner.year}>
        <button class="primary" autofocus on.click={game.take_photograph()}>
          <Icon name={icons.camera}/>
          "Skip to the photograph"
        </button>
      </Heading>
      <Playback evening={evening} on.finish={game.take_photograph()}/>
    }
    (:photograph, some(evening)) => {
      <Heading year={evening.dinner.year}>
        <button on.click={game.take_back()}>
          <Icon name={icons.undo_2}/>"Try this year again"
        </button>
        <button class="primary" autofocus on.click={game.move_on()}>
          "On to {game.year}"<Icon name={icons.arrow_right}/>
        </button>
      </Heading>
    }
    else => {
      <Heading year={game.year}>
        <button class="primary" on.click={game.serve()}>
          <Icon name={icons.utensils}/>"Serve dinner"
        </button>
      </Heading>
      <Planner/>
    }
  }
}

view Heading(year: Int, children: view()) {
  <header class="heading">
    <hgroup>
      <h2>"The {game.surname} family, {year}"</h2>
      <p>"Dinner {year - founding.first_year + 1} of {exposures}"</p>
    </hgroup>
    <div class="row">children()</div>
  </header>
}
