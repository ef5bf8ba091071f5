// The large picture of the dining room, with room for controls on top of it.
import ./scene { Scene }
import ./tableau { Tableau }

// `drawing` goes inside the picture. `children` is laid over it, and can measure in `--unit`, which
// is one unit of the picture.
pub view Stage(
  tableau: Tableau,
  label: Str,
  has_cards: Bool = true,
  drawing: view(),
  children: view(),
) {
  live width = scene.width(tableau.poses.size)

  <div class="stage">
    <div class="set" style.--width={@width} style.--seats={tableau.poses.size}>
      <Scene
        tableau={tableau}
        viewBox="{-@width / 2} {scene.top} {@width} {scene.height}"
        has_cards={has_cards}
        aria-label={label}
      >
        drawing()
      </Scene>
      <div class="overlay">children()</div>
    </div>
  </div>
}
