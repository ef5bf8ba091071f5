// The parts of an evening, the roles that a family has room for, and the jobs that can be handed
// out.

pub table Course | label: Str {
  soup           | "Soup"
  roast          | "Roast"
  pudding        | "Pudding"
  story          | "Story"
}

// Each role has its moment in one course.
pub table Role | label: Str    | course: Course {
  joker        | "Joker"       | :soup
  scholar      | "Scholar"     | :soup
  gossip       | "Gossip"      | :soup
  artist       | "Artist"      | :soup
  helper       | "Helper"      | :roast
  cook         | "Cook"        | :roast
  rebel        | "Rebel"       | :roast
  peacemaker   | "Peacemaker"  | :roast
  entertainer  | "Entertainer" | :pudding
  dreamer      | "Dreamer"     | :pudding
  daredevil    | "Daredevil"   | :pudding
  magician     | "Magician"    | :pudding
}

// A job with a role gives a child a turn in that role, in front of the whole table. A job without
// one is a chore, which keeps someone in the kitchen for its course.
pub table Job | label: Str           | role: Role?  | course: Course {
  crackers    | "Read the crackers"  | :joker       | :soup
  quiz        | "Set the quiz"       | :scholar     | :soup
  postcards   | "Read the postcards" | :gossip      | :soup
  menus       | "Draw the menus"     | :artist      | :soup
  plates      | "Pass the plates"    | :helper      | :roast
  gravy       | "Season the gravy"   | :cook        | :roast
  debate      | "Start the debate"   | :rebel       | :roast
  toast       | "Give the toast"     | :peacemaker  | :roast
  piano       | "Play the piano"     | :entertainer | :pudding
  wishbone    | "Make the wish"      | :dreamer     | :pudding
  flames      | "Light the pudding"  | :daredevil   | :pudding
  cards       | "Shuffle the cards"  | :magician    | :pudding
  basting     | "Baste the bird"     | none         | :soup
  custard     | "Stir the custard"   | none         | :roast
  dishes      | "Wash up"            | none         | :pudding
}

// Every role can be tried through a job, and that job falls in the role's own course.
claim every role: Role {
  any job: Job { job.role == role and job.course == role.course }
}

pub fn Job.is_chore(self) -> Bool { @role is none }
