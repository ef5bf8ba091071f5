// The large picture of the dining room, with room for controls on top of it.
import ./scene { Scene }
import ./tableau { Tableau }

// This is the padding on each side of `main`, in pixels.
const page_margin = 16

// On a narrow screen the room scrolls sideways, so that the people stay large enough to pick up.
fn least_pixels(units: Int) -> Int { units * 3 / 4 }

// Slides the room to bring `x` as near the middle as it'll go. Unlike `Window.scroll_into_view`, it
// can't move the page.
pub fn slide_to(x: Int, seats: Int) {
  middle = Window.size().0 / 2 - page_margin
  Window.scroll("stage", max(0, least_pixels(scene.width(seats) / 2 + x) - middle), 0)
}

// `drawing` goes inside the picture. `children` is laid over it, and can measure in `--unit`, which
// is one unit of the picture.
pub view Stage(
  tableau: Tableau,
  label: Str,
  has_cards: Bool = true,
  drawing: view(),
  children: view(),
) {
  live width = scene.width(tableau.poses.size)

  task start_in_the_middle {
    await next_draw()
    slide_to(0, tableau.poses.size)
  }

  <div id="stage" class="stage">
    <div class="set" style.--width={@width} style.min-width="{least_pixels(@width)}px">
      <Scene
        tableau={tableau}
        viewBox="{-@width / 2} {scene.top} {@width} {scene.height}"
        has_cards={has_cards}
        aria-label={label}
      >
        drawing()
      </Scene>
      <div class="overlay">children()</div>
    </div>
  </div>
}
