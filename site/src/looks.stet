// What a person looks like. None of it has any bearing on how they behave.
import random { Rng }

pub table Skin | color: Literal | shade: Literal {
  porcelain    | "#f9dcc4"      | "#e8bd9f"
  peach        | "#f2c6a0"      | "#dea77d"
  olive        | "#dfac7e"      | "#c68f60"
  amber        | "#c68a5b"      | "#aa7044"
  umber        | "#a56b43"      | "#8a5430"
  mahogany     | "#80502f"      | "#673d21"
}

pub table Hair | color: Literal {
  fair         | "#d9a845"
  ginger       | "#b9522b"
  chestnut     | "#774326"
  brown        | "#4b2e1e"
  black        | "#251c1c"
}

pub table Outfit | color: Literal {
  tomato         | "#cf5540"
  mustard        | "#dba433"
  moss           | "#6f8c4a"
  teal           | "#2f8686"
  navy           | "#36527e"
  plum           | "#80507a"
  rose           | "#d9808b"
  sky            | "#6ea3c7"
}

pub type Gender = female | male
pub type Cut = bob | bun | long | puffs | parted | crop | curls | quiff
pub type Pattern = plain | stripes | dots | buttons

pub data Look {
  skin: Skin,
  hair: Hair,
  cut: Cut,
  outfit: Outfit,
  pattern: Pattern,
  has_glasses: Bool,
  has_whiskers: Bool,
}

pub fn pick<T: Copy>(edit rng: Rng, choices: [T]) -> T {
  claim any choice in choices { identical(choice, result) }

  rng.choice(choices) else panic("there's nothing to pick from")
}

// A look for someone who's no blood relation.
pub fn stranger(edit rng: Rng, gender: Gender) -> Look {
  skin = pick(edit rng, Skin.all)
  hair = pick(edit rng, Hair.all[min(Int(skin), 3)..])
  with_coloring(edit rng, gender, skin, hair)
}

// A child's skin is halfway between the parents', and the hair comes from one of them.
pub fn inherited(edit rng: Rng, gender: Gender, first: Look, second: Look) -> Look {
  skin = Skin.all[(Int(first.skin) + Int(second.skin) + rng.below(2)) / 2]
  hair = pick(edit rng, [first.hair, second.hair])
  with_coloring(edit rng, gender, skin, hair)
}

fn with_coloring(edit rng: Rng, gender: Gender, skin: Skin, hair: Hair) -> Look {
  cuts: List<Cut> = match gender {
    :female => [:bob, :bun, :long, :puffs]
    :male => [:parted, :crop, :curls, :quiff]
  }

  Look {
    skin,
    hair,
    cut: pick(edit rng, cuts),
    outfit: pick(edit rng, Outfit.all),
    pattern: pick(edit rng, Pattern.all),
    has_glasses: rng.below(4) == 0,
    has_whiskers: gender == :male and rng.below(2) == 0,
  }
}
