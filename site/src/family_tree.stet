// Everyone who has ever sat at the table. Choosing someone follows them through the album.
import ./cameo { Cameo }
import ./emblems { RoleName }
import ./family { Person }
import ./game
import ./navigation
import ./pedigree { Spot }
import ./wording { noun }

// These are in the units of the drawing, which is stretched to fit the page.
const column_width = 50
const row_height = 150
const cameo_middle = 32

pub view FamilyTree() {
  live people = game.history.family.people
  live spots = pedigree.lay_out(game.history.family)
  live columns = (@spots.map(spot => spot.column).max() else 0) + 1
  live rows = (@spots.map(spot => spot.generation).max() else 0) + 1

  <div class="leaf-of-album scroller">
    <div class="tree" style.--columns={@columns} style.--rows={@rows}>
      <svg
        viewBox="0 0 {@columns * column_width} {@rows * row_height}"
        preserveAspectRatio="none"
        aria-hidden="true"
      >
        for person in @people { <path d={ties(person, @spots)}/> }
      </svg>
      for spot in @spots { <Relative person={@people[spot.id]} spot={spot}/> }
    </div>
  </div>
}

// The lines from a person across to their partner, and up to the line between their parents.
fn ties(person: Person, spots: [Spot]) -> Text {
  spot = spots[person.id]
  (x, y) = (spot.column * column_width, spot.generation * row_height + cameo_middle)
  var path = ""
  if person.partner is some(partner) { path.add("M{x} {y}H{spots[partner].column * column_width}") }
  if person.parents is [first, second] {
    between = (spots[first].column + spots[second].column) * column_width / 2
    path.add("M{x} {y}V{y - cameo_middle - 12}H{between}V{y - row_height}")
  }

  path
}

view Relative(person: Person, spot: Spot) {
  age = game.history.last_age(person)

  <button
    class="plain relative"
    class.gone={not person.is_here()}
    aria-label="Follow {person.name} through the album"
    data-name={person.name}
    style.--column={spot.column}
    style.--row={spot.generation}
    on.click={navigation.follow(person.id)}
  >
    <Cameo person={person} age={age}/>
    <b>{person.name}</b>
    <small>
      match person.parting {
        some(:died) => "{person.born}–{person.born + age + 1}"
        some(:moved_away) => "left in {person.born + age + 1}"
        none => "age {age}"
      }
    </small>
    if person.role is some(role) { <RoleName role={role}/> }
    if person.handed_down is some(role) { <small class="once">"once the {noun(role)}"</small> }
  </button>
}
