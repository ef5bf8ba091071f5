// The table before dinner, whose place cards can be dragged into a new order.
import icons { Icon }
import extra/sortable
import ./emblems { Emblem }
import ./family { Id }
import ./figure { head_height }
import ./game
import ./guests { Guest }
import ./scene { seat_x }
import ./stage { Stage }
import ./tableau
import ./wording { noun }

pub view Seating() {
  live rows = [copy game.seated]
  live board = sortable.board(
    @rows,
    guest => guest.person.id,
    guest => guest.person.name,
    flow: :across,
    on.move: game.reseat(ids(after(value))),
  )

  // People change chairs while a card is still being dragged.
  live shown = if @board.planned is some(move) { after(move) } else { copy game.seated }

  <Stage
    tableau={tableau.before_dinner(game.year, @shown)}
    label="The family at the table, waiting for dinner"
    has_cards={false}
  >
    view drawing() {
      for seat, guest in @shown key guest.person.id {
        if guest.is_child() { <Thought guest={guest} x={seat_x(seat, @shown.size)}/> }
      }
    }
    <sortable.Column board={@board} index={0} label="Seating, from left to right" class="seating">
      view row(guest) { <SeatCard guest={guest}/> }
    </sortable.Column>
  </Stage>
}

fn after(move: sortable.Move<Id>) -> List<Guest> {
  var guests = copy game.seated
  move.apply(edit guests, guest => guest.person.id)
  guests
}

fn ids(guests: [Guest]) -> List<Id> { guests.map(guest => guest.person.id) }

// Shows what a child means to try.
view Thought(guest: Guest, x: Int) {
  role = guest.intent else return
  above = head_height(guest.age) + if guest.person.role is none { 68 } else { 88 }

  <g class="thought role-{role.name}" style.transform="translate({x}px, {-above}px)">
    <circle cx="-12" cy="32" r="3"/>
    <circle cx="-8" cy="23" r="4.5"/>
    <circle r="19"/>
    <Emblem role={role} size={22}/>
  </g>
}

view SeatCard(guest: Guest) {
  person = guest.person

  <div class="seat-card">
    <Duties guest={guest}/>
    <b>{person.name}</b>
    if guest.is_adult() {
      <small class="role-{person.soft_spot.name}">
        <Icon name={icons.heart}/>
        <span class="sr-only">"Soft spot: "</span>
        {noun(person.soft_spot)}
      </small>
    } else {
      <small>
        if guest.age == 0 { "newborn" } else { "age {guest.age}" }
      </small>
    }
  </div>
}

view Duties(guest: Guest) {
  <div class="duties">
    if guest.job is some(job) {
      <span
        class="role-{job.role?.name else "none"}"
        role="img"
        aria-label={job.label}
        data-tip={job.label}
      >
        <Icon
          name={if job.role is some(role) { emblems.drawing(role) } else { icons.cooking_pot }}
        />
      </span>
    }
    if guest.is_teller {
      <span role="img" aria-label="Tells the story" data-tip="Tells the story">
        <Icon name={icons.book_open}/>
      </span>
    }
  </div>
}
