// The large picture of the dining room, with room for controls on top of it.
import ./scene { Scene }
import ./tableau { Tableau }

// `drawing` goes inside the picture. `children` is laid over it, and can measure in `--unit`, which
// is one unit of the picture.
pub view Stage(
  tableau: Tableau,
  label: Str,
  has_cards: Bool = true,
  drawing: view(),
  children: view(),
) {
  live width = scene.width(tableau.poses.size)

  // On a narrow screen the room scrolls sideways, so that the people stay large enough to pick up.
  live least_pixels = @width * 3 / 4

  task start_in_the_middle {
    await next_draw()
    Window.scroll("stage", max(0, @least_pixels - Window.size().0) / 2, 0)
  }

  <div id="stage" class="stage">
    <div class="set" style.--width={@width} style.min-width="{@least_pixels}px">
      <Scene
        tableau={tableau}
        viewBox="{-@width / 2} {scene.top} {@width} {scene.height}"
        has_cards={has_cards}
        aria-label={label}
      >
        drawing()
      </Scene>
      <div class="overlay">children()</div>
    </div>
  </div>
}
