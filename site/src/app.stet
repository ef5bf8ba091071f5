import ./game
import ./seating { Seating }

view Page() {
  <main>
    <h1>"The {game.surname} family, {game.year}"</h1>
    <Seating/>
  </main>
}
