// Invents people, and the family that sits down to the first dinner.
import random { Rng }
import ./choice { Leaning, Leanings }
import ./family { Family, Id, Person }
import ./looks { Gender, pick }
import ./roles { Role }

pub const first_year = 1964

const women: List<Text> = "Ada Bea Cleo Dot Edie Flo Greta Hattie Ida Ines June Kit Lena Mabel Mina Nell Olive Pearl Priya Rosa Sadie Tess Una Vera Willa Yara Zadie".words()
  .list()
  .map(name => Text(name))

const men: List<Text> = "Abe Alfie Bruno Cal Dev Eli Felix Gus Hugo Idris Ivan Jonah Kofi Leo Milo Ned Omar Otto Percy Ray Sam Theo Umar Vic Walt Yusuf Zeke".words()
  .list()
  .map(name => Text(name))

pub fn any_gender(edit rng: Rng) -> Gender { pick(edit rng, Gender.all) }

// Someone from outside the family. Nobody shares a name, so a caption can't be misread.
pub fn stranger(edit rng: Rng, family: Family, gender: Gender, born: Int) -> Person {
  claim result.born == born and result.attempts.is_empty() and result.parting is none
  claim result.lessons.is_empty()

  names = if gender == :female { women } else { men }
  unused = names.filter(name => not family.people.any(person => person.name == name))

  Person {
    id: family.people.size,
    name: pick(edit rng, unused),
    gender,
    born,
    look: looks.stranger(edit rng, gender),
    leanings: inborn_leanings(edit rng),
    soft_spot: pick(edit rng, family.roles),
  }
}

pub fn child_of(
  edit rng: Rng,
  family: Family,
  parents: (Id, Id),
  gender: Gender,
  born: Int,
) -> Person {
  claim result.born == born and result.attempts.is_empty() and result.parting is none
  claim result.lessons.is_empty()

  (first, second) = parents
  look = looks.inherited(edit rng, gender, family.people[first].look, family.people[second].look)
  is_shy = rng.below(3) == 0
  Person { ..stranger(edit rng, family, gender, born), look, is_shy, parents: [first, second] }
}

fn inborn_leanings(edit rng: Rng) -> Leanings {
  var strengths: List<Leaning> = [4, 3, 3, 2, 2, 1, 1, 1, 0, 0, 0, 0]
  rng.shuffle(edit strengths)
  Map.of(Role.all, role => (role, strengths[Int(role)]))
}

// Two grandparents, two parents, an uncle and three children. The uncle is always the joker, the
// middle child is always shy, and nobody is the entertainer yet.
pub fn found(edit rng: Rng) -> Family {
  claim every person in result.people { person.attempts.is_empty() and person.lessons.is_empty() }
  claim result.people.size == 8 and result.roles.size == 7

  var family = Family()
  grandmother = family.add(stranger(edit rng, family, :female, first_year - 66))
  grandfather = add_partner(edit rng, edit family, grandmother, :male, first_year - 72)
  grandparents = (grandmother, grandfather)
  mother = family.add(child_of(edit rng, family, grandparents, :female, first_year - 35))
  father = add_partner(edit rng, edit family, mother, :male, first_year - 37)
  uncle = family.add(child_of(edit rng, family, grandparents, :male, first_year - 29))

  for age in [10, 7, 4] {
    gender = any_gender(edit rng)
    child = child_of(edit rng, family, (mother, father), gender, first_year - age)
    _ = family.add(Person { ..child, is_shy: age == 7 })
  }

  family.grant(uncle, :joker)
  var roles = family.roles.filter(role => role != :joker and role != :entertainer)
  rng.shuffle(edit roles)
  for i, id in [grandmother, grandfather, mother, father] { family.grant(id, roles[i]) }

  family
}

fn add_partner(edit rng: Rng, edit family: Family, id: Id, gender: Gender, born: Int) -> Id {
  family.add_partner(id, stranger(edit rng, family, gender, born))
}
