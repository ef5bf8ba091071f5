// Draws one person from the waist up. The origin is at the table's far edge, and up is negative.
import ./emblems { Emblem }
import ./looks { Cut, Look }
import ./roles { Role }

pub type Mood = calm | glad | beaming | glum | speaking | asleep

// How far the middle of the head is above the table.
pub fn head_height(age: Int) -> Int { 40 + 4 * min(age, 17) - max(0, age - 65) / 2 }

fn build(age: Int) -> F64 { 0.62 + 0.38 * F64(min(age, 17)) / 17.0 }

fn head_size(age: Int) -> F64 { 0.84 + 0.16 * F64(min(age, 17)) / 17.0 }

fn hair_color(look: Look, age: Int) -> Literal {
  if age >= 68 { "#ece8e1" } else if age >= 56 { "#aaa39c" } else { look.hair.color }
}

// `gaze` is -1 to look left, 0 to look ahead and 1 to look right.
pub view Figure(look: Look, age: Int, crown: Role?, mood: Mood, gaze: Int = 0) {
  <g class="figure mood-{mood.name}">
    <g transform="translate(0 {-head_height(age)}) scale({head_size(age)})">
      if age >= 2 {
        <path d={hair_behind(look.cut)} fill={hair_color(look, age)}/>
      }
    </g>
    <g transform="translate(0 {25 - head_height(age)}) scale({build(age)} 1)">
      <Body look={look}/>
    </g>
    <g transform="translate(0 {-head_height(age)}) scale({head_size(age)})">
      <Head look={look} age={age} mood={mood} gaze={gaze}/>
      if crown is some(role) { <Crown role={role}/> }
    </g>
  </g>
}

view Body(look: Look) {
  <rect x="-8" y="-10" width="16" height="22" fill={look.skin.shade}/>
  <path d="M-38 100V36Q-38 6 -10 5Q0 15 10 5Q38 6 38 36V100Z" fill={look.outfit.color}/>
  <path class="seam" d="M-25 42V100M25 42V100"/>
  match look.pattern {
    :plain => <path class="necklace" d="M-13 7Q0 30 13 7"/>
    :stripes => <path class="stripes" d="M-36 27H36M-38 43H38M-38 59H38M-38 75H38"/>
    :dots => <path class="dots" d="M-26 24H30M-32 40H36M-26 56H30M-32 72H36"/>
    :buttons => {
      <path class="collar" d="M0 12L-11 3L-17 8L-8 21ZM0 12L11 3L17 8L8 21Z"/>
      <path class="dots" d="M0 28V80"/>
    }
  }
}

view Head(look: Look, age: Int, mood: Mood, gaze: Int) {
  hair = hair_color(look, age)

  <circle cx="-25" cy="3" r="5.5" fill={look.skin.shade}/>
  <circle cx="25" cy="3" r="5.5" fill={look.skin.shade}/>
  <ellipse rx="25" ry="27" fill={look.skin.color}/>
  if look.has_whiskers and age >= 24 {
    <path d="M-25 2Q-26 32 0 33Q26 32 25 2Q21 14 12 10Q0 5 -12 10Q-21 14 -25 2Z" fill={hair}/>
    <ellipse cy="16" rx="10" ry="6" fill={look.skin.color}/>
  }
  <g class="face" style.transform="translateX({4 * gaze}px)">
    <Face mood={mood}/>
    <path class="nose" d="M-2.5 6.5Q0 9.5 2.5 6.5" stroke={look.skin.shade}/>
    if (look.has_glasses and age >= 7) or age >= 70 {
      <path class="glasses" d="M-2.5 0a7.5 7.5 0 1 0 0 .1ZM17.5 0a7.5 7.5 0 1 0 0 .1ZM-2.5 -1H2.5"/>
    }
  </g>
  if age >= 2 {
    <path d={fringe(look.cut)} fill={hair}/>
  } else {
    <path class="wisp" d="M-1 -25q-5 -9 3 -9q5 1 1 5" stroke={hair}/>
  }
}

view Face(mood: Mood) {
  <circle class="cheek" cx="-15" cy="9" r="4.5"/>
  <circle class="cheek" cx="15" cy="9" r="4.5"/>
  match mood {
    :beaming => <path class="line" d="M-14 1Q-10 -5 -6 1M6 1Q10 -5 14 1"/>
    :asleep => <path class="line" d="M-14 0Q-10 4 -6 0M6 0Q10 4 14 0"/>
    else => <path class="eyes" d="M-10 -1v1.5M10 -1v1.5"/>
  }
  match mood {
    :calm => <path class="line" d="M-5 15Q0 17.5 5 15"/>
    :glad => <path class="line" d="M-8 13Q0 22 8 13"/>
    :beaming => <path class="mouth" d="M-9 12.5H9Q8 22 0 22Q-8 22 -9 12.5Z"/>
    :glum => <path class="line" d="M-5 18Q0 13.5 5 18M-14 -6L-7 -8.5M14 -6L7 -8.5"/>
    :speaking => <ellipse class="mouth talking" cy="16.5" rx="5.5" ry="5"/>
    :asleep => <circle class="mouth" cy="16" r="2"/>
  }
}

// Whoever holds a role wears its paper crown.
view Crown(role: Role) {
  <g class="crown role-{role.name}" transform="translate(0 -27) rotate(-4)">
    <path class="paper" d="M-22 7L-26 -21L-13 -13L0 -27L13 -13L26 -21L22 7Q0 1 -22 7Z"/>
    <g transform="translate(0 -6)"><Emblem role={role} size={16}/></g>
  </g>
}

table hair_behind(cut: Cut) -> Str {
  :bob                       => "M-32 18Q-38 -33 0 -33Q38 -33 32 18Q30 27 18 25H-18Q-30 27 -32 18Z"
  :bun                       => "M-27 2Q-32 -32 0 -32Q32 -32 27 2ZM14 -26a12 12 0 1 0 0 -.1Z"
  :long                      => "M-34 48Q-40 -34 0 -33Q40 -34 34 48Z"
  :puffs                     => "M-27 0Q-30 -31 0 -31Q30 -31 27 0ZM-17 -18a12 12 0 1 0 0 .1ZM41 -18a12 12 0 1 0 0 .1Z"
  :curls                     => "M-26 4a9 9 0 0 1 -4 -17a10 10 0 0 1 10 -15a12 12 0 0 1 20 -4a12 12 0 0 1 20 4a10 10 0 0 1 10 15a9 9 0 0 1 -4 17Z"
  :parted or :crop or :quiff => "M-26 2Q-31 -31 0 -31Q31 -31 26 2Z"
}

table fringe(cut: Cut) -> Str {
  :bob           => "M-26 -2Q-28 -30 0 -30Q28 -30 26 -2L21 -11Q0 -14 -21 -11Z"
  :bun or :puffs => "M-26 -1Q-27 -30 0 -30Q27 -30 26 -1Q18 -17 0 -20Q-18 -17 -26 -1Z"
  :long          => "M-27 8Q-30 -30 0 -30Q30 -30 27 8Q22 -12 9 -20Q-2 -9 -21 -7Z"
  :parted        => "M-26 -2Q-28 -31 0 -31Q28 -31 26 -2Q22 -8 21 -13Q2 -11 -12 -20Q-21 -14 -26 -2Z"
  :crop          => "M-26 -3Q-27 -30 0 -30Q27 -30 26 -3L20 -16Q0 -20 -20 -16Z"
  :curls         => "M-26 -4Q-28 -30 0 -30Q28 -30 26 -4a8 8 0 0 1 -9 -11a7 7 0 0 1 -11 -2a7 7 0 0 1 -12 0a7 7 0 0 1 -11 2a8 8 0 0 1 -9 11Z"
  :quiff         => "M-26 -2Q-29 -28 -8 -31Q10 -42 24 -33Q22 -28 22 -24Q28 -14 26 -2L20 -15Q0 -13 -19 -17Z"
}
