import ./game
import ./planner { Planner }

view Page() {
  <main>
    <h1>"The {game.surname} family, {game.year}"</h1>
    <Planner/>
  </main>
}
