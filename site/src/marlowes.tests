// The first family, who are seed 1, and some plans for them.
import ./plan { Plan }

// Priya and Alfie are the parents of Mabel and Umar. Mabel and Walt are the parents of Hugo, Gus
// and Sadie, who are 10, 7 and 4 in 1964. Cleo has married Umar by 1966. Every other family
// starts with eight people in the same places, so these ids and plans suit it too.
pub const priya = 0
pub const alfie = 1
pub const mabel = 2
pub const walt = 3
pub const umar = 4
pub const hugo = 5
pub const gus = 6
pub const sadie = 7
pub const cleo = 8

// This gives shy Gus the piano every year.
pub fn piano_years(count: Size) -> List<Plan> {
  var plan = Plan {}
  plan.assign(gus, :piano)
  List.filled(count, plan)
}

// This makes Walt Hugo's mentor and gives Hugo the quiz, every year.
pub fn quiz_years(count: Size) -> List<Plan> {
  var plan = Plan {}
  plan.pair(hugo, walt)
  plan.assign(hugo, :quiz)
  List.filled(count, plan)
}

// This makes Alfie Hugo's mentor, and swaps Hugo with Walt to be beside him.
pub fn beside_alfie() -> Plan {
  var plan = Plan { seating: [priya, umar, mabel, sadie, gus, walt, hugo, alfie] }
  plan.pair(hugo, alfie)
  plan
}
