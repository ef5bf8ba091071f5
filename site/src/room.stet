// Draws the dining room and its table. The origin is in the middle of the table's far edge.
import ./roles { Course }

pub const seat_width = 88
const seats_without_leaves = 8

pub fn leaves(seats: Int) -> Int { max(0, seats - seats_without_leaves) }

// How far the row of seats reaches to each side.
fn reach(seats: Int) -> Int { max(seats, seats_without_leaves) * seat_width / 2 }

pub fn doorway(seats: Int) -> Int { reach(seats) + 84 }

// The walls run well past the edges of any picture.
pub view Room(year: Int, seats: Int) {
  edge = reach(seats)

  <rect class="wall" x="-900" y="-300" width="1800" height="380"/>
  <Wallpaper decade={year / 10 * 10}/>
  <rect class="panel" x="-900" y="-44" width="1800" height="124"/>
  <path class="rail" d="M-900 -44H900M-900 74H900"/>
  <rect class="floor" x="-900" y="78" width="1800" height="80"/>
  <g transform="translate({-edge - 76} 0)"><SnowyWindow/></g>
  <g transform="translate({doorway(seats)} 0)"><KitchenDoor/></g>
  for x in [-edge / 2, edge / 2] key x {
    <g transform="translate({x} -238)"><Lamp/></g>
  }
}

// The family redecorates every ten years. Each paper is a dashed line, repeated down the wall.
view Wallpaper(decade: Int) {
  rows = List.filled_by(6, row => "M{-900 + 22 * (row % 2)} {-285 + 44 * row}H900").join("")

  <path class="wallpaper" d={rows}/>
  if decade == 1970 { <path class="wallpaper inner" d={rows}/> }
}

view SnowyWindow() {
  <rect class="night" x="-56" y="-206" width="112" height="136" rx="3"/>
  <circle class="moon" cx="22" cy="-176" r="12"/>
  <path class="drift" d="M-56 -70V-92Q-24 -108 6 -93Q34 -100 56 -90V-70Z"/>
  <path class="snow" d="M-34 -204V-96M-14 -191V-96M12 -152V-96M34 -161V-96"/>
  <path class="frame" d="M-56 -206H56V-70H-56ZM0 -206V-70M-56 -140H56"/>
  <path
    class="curtain"
    d="M-70 -216H-30Q-34 -160 -56 -128Q-48 -90 -50 -56H-70ZM70 -216H30Q34 -160 56 -128Q48 -90 50 -56H70Z"
  />
  <path class="pole" d="M-78 -216H78"/>
}

view KitchenDoor() {
  <rect class="kitchen" x="-46" y="-176" width="92" height="254"/>
  <path class="tiles" d="M-46 -140H46M-46 -104H46M-46 -68H46M-46 -32H46M-15 -176V-32M15 -176V-32"/>
  <path
    class="pan"
    d="M-22 -176V-150M-22 -150a10 10 0 1 0 .1 0M18 -176V-140M18 -140a6 6 0 1 0 .1 0"
  />
  <path class="frame" d="M-46 78V-176H46V78"/>
}

// This is drawn in front of whoever is working in the kitchen.
pub view Stove() {
  <rect class="stove" x="-43" y="-4" width="86" height="82"/>
  <rect class="oven" x="-30" y="24" width="60" height="40" rx="5"/>
  <path class="knobs" d="M-24 10H25"/>
  <path class="pot" d="M-36 -24H-6V-4H-36ZM-40 -24H-2M-21 -24V-29"/>
}

view Lamp() {
  <path class="cord" d="M0 -70V-14"/>
  <circle class="glow" cy="10" r="44"/>
  <circle class="bulb" cy="11" r="8"/>
  <path class="shade" d="M-32 10Q-28 -18 0 -18Q28 -18 32 10Z"/>
}

pub view Chair() {
  <rect class="chair" x="-30" y="-78" width="60" height="90" rx="14"/>
  <path class="slats" d="M-13 -76V4M0 -76V4M13 -76V4"/>
}

// Each seat past the eighth takes another leaf, under whatever cloth was to hand.
pub view Table(seats: Int) {
  edge = reach(seats) + 16
  added = leaves(seats)

  <ellipse class="shadow" cy="122" rx={edge + 10} ry="10"/>
  <path class="legs" d="M{24 - edge} 90V120M{edge - 24} 90V120M-110 90V120M110 90V120"/>
  <path class="cloth" d="M{10 - edge} 0H{edge - 10}L{edge} 36V100H{-edge}V36Z"/>
  for leaf in 0..added {
    <rect
      class="leaf leaf-{leaf % 3}"
      x={(2 * leaf - added) * seat_width / 2}
      width={seat_width}
      height="104"
    />
  }
  <rect class="drape" x={-edge} y="36" width={2 * edge} height="64"/>
  <path class="hem" d="M{5 - edge} 100H{edge - 4}"/>
}

pub view Dish(course: Course) {
  <ellipse class="plate" cy="17" rx="23" ry="8"/>
  match course {
    :soup => {
      <path class="plate" d="M-16 8Q-14 20 0 20Q14 20 16 8Z"/>
      <ellipse class="soup" cy="8" rx="15" ry="4"/>
    }
    :roast => {
      <ellipse class="meat" cx="-5" cy="14" rx="11" ry="5"/>
      <path class="sprouts" d="M8 17h.1M13 14h.1M8 12h.1"/>
    }
    :pudding => {
      <path class="meat" d="M-10 18Q-10 3 0 3Q10 3 10 18Z"/>
      <path class="custard" d="M-8 8Q0 -2 8 8Q5 13 2 9Q-2 14 -8 8Z"/>
    }
    :story => <path class="plate" d="M-8 6H8Q8 18 0 18Q-8 18 -8 6ZM8 8q7 1 -1 6"/>
  }
}
