// The dinner screen, which goes round from planning to watching to the photograph.
import icons { Icon }
import ./attention { tokens_per_adult }
import ./bulletin
import ./dinner { tokens_for_a_role }
import ./emblems { RoleName }
import ./chronicle { Evening }
import ./ending { Ending }
import ./evening_summary { EveningSummary }
import ./founding { first_year }
import ./game
import ./planner { Planner }
import ./playback { Playback }
import ./years { exposures }

pub view Dining() {
  if game.phase != :planning and game.history.evenings.last() is some(evening) {
    if game.phase == :watching { <During evening={evening}/> } else { <After evening={evening}/> }
  } else if game.history.is_finished() {
    <Ending/>
  } else {
    <Before/>
  }
}

view Before() {
  <Heading year={game.year}>
    if game.year > first_year {
      <Step
        data-tip="Keeps to this plan until a child wins a role or there's family news"
        on.press={game.let_years_pass()}
      >
        <Icon name={icons.fast_forward}/>
        "Let the years pass"
      </Step>
    }
    <Step id="onward" class="primary" on.press={game.serve()}>
      <Icon name={icons.utensils}/>"Serve dinner"
    </Step>
  </Heading>
  <Bulletin/>
  <Planner/>
}

view Bulletin() {
  live items = bulletin.items(game.history)

  if game.year == first_year {
    <p class="bulletin">
      "Each grown-up has {tokens_per_adult} gold tokens of attention to give, and a child who wins {tokens_for_a_role} for a free role grows into it. "
      "Drag people into their seats, hand out jobs, and ask someone for a story. "
      if game.seated.first_where(guest => guest.is_shy()) is some(guest) {
        <b>"Could shy {guest.person.name} become the entertainer?"</b>
      }
    </p>
  } else if not @items.is_empty() {
    <ul class="bulletin" aria-label="Family news">
      for item in @items {
        <li>
          {item.text}
          if item.opened is some(role) { " That opens the role of " <RoleName role={role}/> }
        </li>
      }
    </ul>
  }
}

view During(evening: Evening) {
  <Heading year={evening.dinner.year}>
    <Step id="onward" class="primary" on.press={game.take_photograph()}>
      <Icon name={icons.camera}/>
      "Skip to the photograph"
    </Step>
  </Heading>
  <Playback
    evening={evening}
    on.finish={
      game.take_photograph()
      Window.focus("onward")
    }
  />
}

view After(evening: Evening) {
  <Heading year={evening.dinner.year}>
    <Step on.press={game.take_back()}><Icon name={icons.undo_2}/>"Try this year again"</Step>
    <Step id="onward" class="primary" on.press={game.move_on()}>
      if game.history.is_finished() { "See how it turned out" } else { "On to {game.year}" }
      <Icon name={icons.arrow_right}/>
    </Step>
  </Heading>
  <EveningSummary evening={evening}/>
}

// A button that moves the game on. It's replaced at once, so it hands the focus to the new main
// button.
view Step(children: view(), on.press, ...button) {
  <button
    on.click={
      on.press()
      Window.focus("onward")
    }
    ...
  >
    children()
  </button>
}

view Heading(year: Int, children: view()) {
  <header class="heading">
    <hgroup>
      <h2>"The {game.surname} family, {year}"</h2>
      <p>"Dinner {year - first_year + 1} of {exposures}"</p>
    </hgroup>
    <div class="row">children()</div>
  </header>
}
