// The page's frame, with its three screens.
import icons { Icon }
import widgets/tabs
import widgets/tooltips
import ./album { Album }
import ./dialogs { Help, NewFamily }
import ./dining { Dining }
import ./family_tree { FamilyTree }
import ./game
import ./navigation { Screen }

type Popup = help | new_family

view Page() {
  var popup: Popup? = none

  <header id="top" class="masthead unprinted">
    <h1>"Another Leaf in the Table"</h1>
    <tabs.Tabs
      id="screens"
      aria-label="Screens"
      items={Screen.all}
      selected={navigation.screen}
      on.select={navigation.show(value)}
    >
      view label(tab) { {tab.label} }
    </tabs.Tabs>
    <div class="row">
      <button class="ghost" aria-label="How to play" on.click={@popup = :help}>
        <Icon name={icons.circle_question_mark}/><span class="wide-only">"How to play"</span>
      </button>
      <button class="ghost" aria-label="New family" on.click={@popup = :new_family}>
        <Icon name={icons.house_plus}/><span class="wide-only">"New family"</span>
      </button>
    </div>
  </header>
  <main>
    if game.is_loss_shown { <LostSave/> }
    <tabs.Panel id="screens" class="screen">
      match navigation.screen {
        :dinner => <Dining/>
        :album => <Album/>
        :family => {
          <header class="heading">
            <hgroup>
              <h2>"The {game.surname} family tree"</h2>
              <p>"Choose someone to follow through the album."</p>
            </hgroup>
          </header>
          <FamilyTree/>
        }
      }
    </tabs.Panel>
  </main>
  match @popup {
    some(:help) => <Help on.close={@popup = none}/>
    some(:new_family) => <NewFamily on.close={@popup = none}/>
    none => {}
  }
  <tooltips.Tooltips/>
}

view LostSave() {
  <div class="alert warning lost-save unprinted" role="alert">
    <span>"Your saved family couldn't be read, so this is a new one."</span>
    <button
      class="small"
      on.click={
        game.dismiss_loss()
        Window.focus("onward")
      }
    >
      "Dismiss"
    </button>
  </div>
}
