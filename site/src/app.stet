// The page's frame, with its two screens.
import widgets/tabs
import widgets/tooltips
import ./album { Album }
import ./dining { Dining }

table Screen | label: Str {
  dinner     | "Dinner"
  album      | "Album"
}

var screen = Screen.dinner

view Page() {
  <header class="masthead unprinted">
    <h1>"Another Leaf in the Table"</h1>
    <tabs.Tabs
      id="screens"
      aria-label="Screens"
      items={Screen.all}
      selected={@screen}
      on.select={@screen = value}
    >
      view label(tab) { {tab.label} }
    </tabs.Tabs>
  </header>
  <main>
    <tabs.Panel id="screens" class="screen">
      match @screen {
        :dinner => <Dining/>
        :album => <Album/>
      }
    </tabs.Panel>
  </main>
  <tooltips.Tooltips/>
}
