import ./chronicle { Chronicle }
import ./guests
import ./plan { Plan }
import ./scene { Scene }
import ./tableau

view Page() {
  live story = Chronicle(1)
  live seated = guests.seat(@story.family, Plan {}.fitted(@story.family, 1964), 1964)
  live width = scene.width(@seated.size)

  <main>
    <h1>"Another Leaf in the Table"</h1>
    <Scene
      tableau={tableau.before_dinner(1964, @seated)}
      viewBox="{-@width / 2} {scene.top} {@width} {scene.height}"
      aria-label="The family at the table"
    />
  </main>
}
