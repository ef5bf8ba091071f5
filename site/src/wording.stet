// The words for what people do, and for how it goes down.
import ./looks { Gender }
import ./moments { Deed, Lesson, Someone }
import ./roles { Course, Job, Role }

type Occasion = young | older | job | story

// A bit of business: how a caption tells it, and what's said at the table.
pub data Bit { told: Text, said: Text }

const script: [u8] = embed "bits.txt"
const bits: Map<(Role, Occasion), List<Bit>> = read_bits()

fn read_bits() -> Map<(Role, Occasion), List<Bit>> {
  var found = Map<(Role, Occasion), List<Bit>>()
  for line in script.utf8_lossy().lines() {
    [role, occasion, told, said] =
      line.split_text(" | ").list() else panic("a bit has four columns")
    key = (
      Role.from_name(role) else panic("unknown role"),
      Occasion.from_name(occasion) else panic("unknown occasion"),
    )
    found.get_or_insert(key, []).push(Bit { told, said })
  }

  found
}

// This depends only on the deed and its doer, so every witness remembers the same thing.
pub fn bit(who: Someone, deed: Deed) -> Bit {
  occasion: Occasion = match deed.cue {
    :job => :job
    :story => :story
    :own_idea => if who.age < 12 { :young } else { :older }
  }

  choices = bits.get((deed.role, occasion)) else panic("every role has bits for every occasion")
  choices[(who.age + who.id).floor_mod(choices.size)]
}

pub table pursuit(role: Role) -> Str {
  :joker       => "Joking"
  :scholar     => "Knowing things"
  :gossip      => "Gossip"
  :artist      => "Art"
  :helper      => "Being helpful"
  :cook        => "Cookery"
  :rebel       => "Rebellion"
  :peacemaker  => "Keeping the peace"
  :entertainer => "Performing"
  :dreamer     => "Daydreaming"
  :daredevil   => "Danger"
  :magician    => "Magic"
}

pub table response(role: Role) -> Str {
  :joker       => "laughed"
  :scholar     => "looked impressed"
  :gossip      => "leaned in"
  :artist      => "asked for a closer look"
  :helper      => "said thank you"
  :cook        => "asked for more"
  :rebel       => "rose to the bait"
  :peacemaker  => "softened"
  :entertainer => "applauded"
  :dreamer     => "went misty"
  :daredevil   => "gasped"
  :magician    => "asked how it was done"
}

pub table chore(job: Job) -> Str {
  :basting => "basting the bird"
  :custard => "stirring the custard"
  :dishes  => "washing up"
  else     => "at work"
}

pub fn noun(role: Role) -> Text { role.label.lower_ascii() }

pub table they(gender: Gender) -> Str {
  :female => "She"
  :male   => "He"
}

pub table offspring(gender: Gender) -> Str {
  :female => "daughter"
  :male   => "son"
}

table their(gender: Gender) -> Str {
  :female => "her"
  :male   => "his"
}

// A pupil is from 5 to 17, so a pair has at most thirteen lessons.
const ordinals: List<Text> = [
  "first", "second", "third", "fourth", "fifth", "sixth", "seventh", "eighth", "ninth", "tenth",
  "eleventh", "twelfth", "thirteenth",
]

const gestures: List<Text> = [
  "whispered the cues",
  "nodded along",
  "offered a trick of the trade",
  "gave a nudge at just the right moment",
  "looked on with pride",
]

pub type Side = pupil | mentor

// What the mentor does and the shape of the sentence both change from one lesson to the next.
pub fn lesson_told(side: Side, pupil: Someone, role: Role, course: Course, lesson: Lesson) -> Text {
  (mentor, gesture) = (lesson.mentor.name, gestures[(lesson.number - 1) % gestures.size])
  which = "{ordinals[lesson.number - 1]} lesson as the {noun(role)}"
  (theirs, when) = ("{their(pupil.gender)} {which}", "during the {course.name}")
  match (side, lesson.number % 2 == 1) {
    (:pupil, true) => "{pupil.name} had {theirs} {when}, while {mentor} {gesture}."
    (:pupil, false) => "{mentor} {gesture} {when}, for {pupil.name}'s {which}."
    (:mentor, true) => "{mentor} gave {pupil.name} {theirs}, and {gesture}."
    (:mentor, false) => "Coaching {pupil.name} through {theirs}, {mentor} {gesture}."
  }
}

pub fn handing_down(mentor: Str, role: Role, pupil: Str) -> Text {
  "{mentor} handed the {noun(role)}'s crown to {pupil}."
}

// Joins names as in "Ada, Gus and Ray".
pub fn listed(names: [Text]) -> Text {
  last = names.last() else return ""
  if names.size == 1 { last } else { "{names[..names.size - 1].join(", ")} and {last}" }
}

// The people who gave a deed anything, each named once.
pub fn admirers(deed: Deed) -> List<Text> {
  var names = List<Text>()
  for giver in deed.givers {
    if not names.has(giver.name) { names.push(giver.name) }
  }

  names
}

pub fn reception(deed: Deed) -> Text {
  if deed.upstaged_by is some(rival) { return "But that was {rival.name}'s territory." }
  names = admirers(deed)
  match names.size {
    0 if deed.is_noticed => "It got no more than a glance."
    0 => "Nobody looked up."
    1 => "Only {names[0]} {response(deed.role)}."
    2..=4 => "{listed(names)} {response(deed.role)}."
    else => "{listed(names[..3] + ["{names.size - 3} others"])} {response(deed.role)}."
  }
}

expect listed(["Ada"]) == "Ada"
expect listed(["Ada", "Gus", "Ray"]) == "Ada, Gus and Ray"
expect Role.all.all(role => Occasion.all.all(occasion => bits.has((role, occasion))))
