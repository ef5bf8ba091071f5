// Draws a Tableau: the room, the family, the table and the tokens.
import ./family { Id }
import ./figure { Figure, head_height }
import ./guests { Seat }
import ./room { Chair, Dish, Room, Stove, Table, seat_width }
import ./tableau { Pose, Tableau, Token }

pub const top = -262
pub const height = 396

// The camera steps back as the table grows.
pub fn width(seats: Int) -> Int { max(1120, seats * seat_width + 310) }

pub fn seat_x(seat: Seat, seats: Int) -> Int { (2 * seat + 1 - seats) * seat_width / 2 }

// `children` is drawn on top. With a `focus`, everyone else is behind a veil.
pub view Scene(
  tableau: Tableau,
  focus: Id? = none,
  has_cards: Bool = true,
  children: view(),
  ...svg,
) {
  live seats = tableau.poses.size

  <svg class="scene decade-{tableau.year / 10 * 10}" role="img" ...>
    <Room year={tableau.year} seats={@seats}/>
    for seat in 0..@seats {
      <g transform="translate({seat_x(seat, @seats)} 0)"><Chair/></g>
    }
    for seat in back_to_front(tableau.poses, focus) key tableau.poses[seat].guest.person.id {
      pose = tableau.poses[seat]
      x = if pose.place == :kitchen { room.doorway(@seats) } else { seat_x(seat, @seats) }
      if focus == pose.guest.person.id {
        <rect class="veil" x="-900" y="-300" width="1800" height="460"/>
      }
      <Sitter pose={pose} x={x}/>
    }
    <g transform="translate({room.doorway(@seats)} 0)"><Stove/></g>
    <Table seats={@seats}/>
    for seat, pose in tableau.poses key seat {
      <g transform="translate({seat_x(seat, @seats)} 0)">
        <Dish course={tableau.course}/>
        if has_cards { <PlaceCard name={pose.guest.person.name}/> }
      </g>
    }
    for token in tableau.tokens key (token.from, token.number) {
      (x, y) = position(tableau, token)
      <circle
        class="token"
        class.won={token.held is not none}
        r="5.5"
        style.transform="translate({x}px, {y}px)"
      />
    }
    children()
  </svg>
}

// The order doesn't depend on the seating, which lets people slide from one chair to another.
fn back_to_front(poses: [Pose], focus: Id?) -> List<Seat> {
  List.filled_by(poses.size, seat => Seat(seat)).sorted_by(seat => {
    id = poses[seat].guest.person.id
    (focus == id, id)
  })
}

view Sitter(pose: Pose, x: Int) {
  person = pose.guest.person

  <g
    class="sitter"
    data-place={pose.place.name}
    data-name={person.name}
    style.transform="translateX({x}px)"
  >
    <Figure
      look={person.look}
      age={pose.guest.age}
      crown={pose.crown}
      mood={pose.mood}
      gaze={pose.gaze}
    />
  </g>
}

view PlaceCard(name: Str) {
  <g class="name-card">
    <rect x="-35" y="47" width="70" height="28" rx="2"/>
    <text y="67">{name}</text>
  </g>
}

// Tokens that have been won gather in arcs over the winner's head, from the middle outward.
fn position(tableau: Tableau, token: Token) -> (Int, Int) {
  seats = tableau.poses.size
  (seat, count) = token.held else return (seat_x(token.from, seats) + 33, 25 - 9 * token.number)

  (ring, along) = (count / 7, count % 7)
  side = if along % 2 == 0 { -1 } else { 1 }
  radius = F64(62 + 13 * ring)
  angle = F64(side * ((along + 1) / 2)) * 13.5 / radius
  x = (radius * angle.sin()).to_int_clamped(-200, 200)
  y = (radius * angle.cos()).to_int_clamped(-200, 200)
  (seat_x(seat, seats) + x, -head_height(tableau.poses[seat].guest.age) - y)
}
