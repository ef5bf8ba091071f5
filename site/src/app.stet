// The page's frame, with its three screens.
import widgets/tabs
import widgets/tooltips
import ./album { Album }
import ./dining { Dining }
import ./family_tree { FamilyTree }
import ./game
import ./navigation { Screen }

view Page() {
  <header id="top" class="masthead unprinted">
    <h1>"Another Leaf in the Table"</h1>
    <tabs.Tabs
      id="screens"
      aria-label="Screens"
      items={Screen.all}
      selected={navigation.screen}
      on.select={navigation.show(value)}
    >
      view label(tab) { {tab.label} }
    </tabs.Tabs>
  </header>
  <main>
    <tabs.Panel id="screens" class="screen">
      match navigation.screen {
        :dinner => <Dining/>
        :album => <Album/>
        :family => {
          <header class="heading">
            <hgroup>
              <h2>"The {game.surname} family tree"</h2>
              <p>"Choose someone to follow through the album."</p>
            </hgroup>
          </header>
          <FamilyTree/>
        }
      }
    </tabs.Panel>
  </main>
  <tooltips.Tooltips/>
}
