// Writes a person's caption for one year. It's given only their Memory, so it has no way to mention
// anything that they missed.
import ./family { Id, age_of_adulthood }
import ./memory { Memory }
import ./moments { Deed, Moment, Someone }
import ./wording { Side, bit, noun, reception, they }

// The most notable come last.
pub type Note = routine | effort | arrival | turning_point | triumph

pub data Caption { key subject: Id, text: Text, note: Note }

// A sentence or two of a caption, and how notable they make it.
data Passage { text: Text, note: Note = :routine }

// Anyone's turn, as the owner of a Memory saw it.
data SeenTurn { year: Int, who: Someone, deed: Deed }

// Returns none if the person wasn't at that year's dinner, or there's nothing to say.
pub fn caption(memory: Memory, year: Int) -> Caption? {
  claim if result is some(it) {
    it.subject == memory.owner and memory.moments.any(moment => moment.year == year)
  }

  tonight = memory.moments.filter(moment => moment.year == year)
  own = tonight.filter(moment => moment.who.id == memory.owner)

  // The passages are added in the order in which they're read.
  var passages = own.filter_map(occasion)
  passages.append(own_turns(own, memory, year))
  if attention_paid(tonight, memory.owner) is some(it) { passages.push(it) }
  if teaching(tonight, memory.owner) is some(it) { passages.push(it) }
  passages.append(own.filter_map(chore))
  if passages.is_empty() { passages.append(own.filter_map(bedtime)) }
  for won in children_crowned(memory, year) {
    if announcement(won, memory) is some(it) { passages.push(it) }
    if recollection(won, memory, passages) is some(it) { passages.push(it) }
  }

  // A caption is as notable as its most notable passage.
  note = (try passages.max_by(it => Int(it.note))).note
  Caption { subject: memory.owner, text: passages.map(it => it.text[..]).join(" "), note }
}

// The captions of those with something new to tell, the most notable first.
pub fn notable(memories: [Memory], year: Int) -> List<Caption> {
  written = memories.filter_map(memory => caption(memory, year)).sorted_by(it => -Int(it.note))
  news = written.filter(it => it.note != :routine)

  // Even a quiet year gets a line or two, from the youngest there.
  if news.is_empty() { written.reversed()[..min(2, written.size)] } else { news }
}

fn turns_in(moments: [Moment]) -> List<SeenTurn> {
  moments.filter_map(moment => {
    :deed(deed) = moment.what else return none
    SeenTurn { year: moment.year, who: moment.who, deed }
  })
}

fn occasion(moment: Moment) -> Passage? {
  name = moment.who.name
  text = match moment.what {
    :welcome if moment.who.age == 0 => "Baby {name} was passed round the table like the bread."
    :welcome => "{name} sat down with the family for the first time."
    :toast(absent, :died) => "{name} raised a glass to the memory of {absent}."
    :toast(absent, :moved_away) => "{name} raised a glass to {absent}, far away."
    else => return none
  }

  Passage { text, note: :arrival }
}

// A person's best turn tonight, any in another role, and the lesson that they had.
fn own_turns(own: [Moment], memory: Memory, year: Int) -> List<Passage> {
  // The turn that went best leads, and the child's own choice wins a tie.
  turns = turns_in(own)
    .sorted_by(it => (not it.deed.is_triumph, -it.deed.givers.size, not it.deed.is_chosen))
  best = turns.first() else return []
  earlier = turns_in(memory.moments.filter(it => it.year < year and it.who.id == memory.owner))

  var passages: List<Passage> = [lead(best, earlier)]
  if turns.first_where(it => it.deed.role != best.deed.role) is some(other) {
    passages.push(aside(other))
  }

  // A lesson follows the turns, but comes before a crowning, to which it would be an anticlimax.
  if lesson(own, :pupil) is some(text) {
    passages.insert(if best.deed.is_triumph { 0 } else { passages.size }, Passage { text })
  }

  passages
}

// Places a turn in the story of the person's earlier ones.
fn lead(now: SeenTurn, earlier: [SeenTurn]) -> Passage {
  (who, deed) = (now.who, now.deed)
  told = "{bit(who, deed).told}. {reception(deed)}"
  name = if deed.is_shy { "shy {who.name}" } else { "{who.name}" }
  alike = earlier.filter(it => it.deed.role == deed.role)

  if deed.is_triumph {
    return Passage { text: "{who.name} {told} {crowning(now, alike)}", note: :triumph }
  }

  if deed.is_holder {
    return Passage { text: "{who.name}, the family's {noun(deed.role)}, {told}" }
  }

  if who.age >= age_of_adulthood { return Passage { text: "{who.name} {told}" } }
  if not deed.is_chosen {
    return Passage { text: "Handed a job, {name} {told}", note: :effort }
  }

  previous = earlier.last_where(it => it.deed.is_chosen)
    else return Passage { text: "At {who.age}, {name} {told}", note: :effort }

  won = earlier
    .filter(it => it.year == previous.year and it.deed.is_chosen)
    .sum(it => it.deed.givers.size)
  if previous.deed.role == deed.role {
    return Passage { text: "{persistence(won, now.year % 2 == 0)}, {name} {told}", note: :effort }
  }

  if not alike.is_empty() and alike.all(it => not it.deed.is_chosen) {
    opening = "It had started as a job, but now {who.name}'s heart was in it."
    return Passage { text: "{opening} {they(who.gender)} {told}", note: :turning_point }
  }

  if won >= 2 {
    return Passage { text: "For a change, {name} {told}", note: :effort }
  }

  fate = if won == 0 { "fallen flat" } else { "barely caught on" }
  Passage {
    text: "{wording.pursuit(previous.deed.role)} had {fate}, so {name} {told}",
    note: :turning_point,
  }
}

// Each opening has two forms, so that one year doesn't read just like the last.
table persistence(tokens_last_time: Int, is_even_year: Bool) -> Str {
  0..=1 | true  => "Not put off yet"
  0..=1 | false => "Giving it another go"
  2..=4 | true  => "Warming to it"
  2..=4 | false => "A little bolder now"
  _     | true  => "Flushed with success"
  _     | false => "Sure of an audience"
}

fn crowning(now: SeenTurn, alike: [SeenTurn]) -> Text {
  role = noun(now.deed.role)
  first = alike.first() else return "In a single evening, the family had found its {role}."
  child = if first.deed.is_shy {
    "a shy child of {first.who.age}"
  } else {
    "a child of {first.who.age}"
  }

  told = bit(first.who, first.deed).told
  beginning = if told == bit(now.who, now.deed).told {
    "It began the same way in {first.year}, with {child}."
  } else {
    "It began in {first.year}, when {child} {told}."
  }

  succession = now.deed.handed_down_by.map(mentor => ", as {mentor.name} had been") else ""
  "{beginning} Now {now.who.name} was the family's {role}{succession}."
}

fn aside(other: SeenTurn) -> Passage {
  (who, deed) = (other.who, other.deed)
  outcome = if deed.upstaged_by is some(rival) {
    ", but was upstaged by {rival.name}"
  } else if deed.givers.is_empty() {
    if deed.is_noticed { ", but got no more than a glance" } else { ", unnoticed" }
  } else {
    ""
  }

  Passage { text: "{who.name} also {bit(who, deed).told}{outcome}." }
}

// Tells of the first coached turn among these moments.
fn lesson(moments: [Moment], side: Side) -> Text? {
  for moment in moments {
    if moment.what is :deed(deed) and deed.lesson is some(it) {
      return wording.lesson_told(side, moment.who, deed.role, moment.course, it)
    }
  }

  none
}

// Says where an adult's attention went. The album is about the children, so they come first.
fn attention_paid(tonight: [Moment], owner: Id) -> Passage? {
  noticed = turns_in(tonight).filter(it => it.deed.givers.any(giver => giver.id == owner))
  favorite = try noticed.max_by(it => {
    (it.who.age < age_of_adulthood, it.deed.givers.count(giver => giver.id == owner))
  })

  giver = try favorite.deed.givers.first_where(giver => giver.id == owner)
  (response, told) = (wording.response(favorite.deed.role), bit(favorite.who, favorite.deed).told)
  Passage { text: "{giver.name} {response} when {favorite.who.name} {told}." }
}

// The lesson that a mentor gave tonight, and the role if they handed it down.
fn teaching(tonight: [Moment], owner: Id) -> Passage? {
  coached = tonight.filter(it => it.what is :deed(deed) and deed.lesson?.mentor.id == owner)
  told = try lesson(coached, :mentor)
  for turn in turns_in(coached) {
    if turn.deed.handed_down_by is some(mentor) {
      handing = wording.handing_down(mentor.name, turn.deed.role, turn.who.name)
      return Passage { text: "{told} {handing}", note: :turning_point }
    }
  }

  Passage { text: told, note: :effort }
}

fn chore(moment: Moment) -> Passage? {
  :chore(job) = moment.what else return none
  (name, course) = (moment.who.name, moment.course.name)
  Passage { text: "{name} spent the {course} course in the kitchen, {wording.chore(job)}." }
}

fn bedtime(moment: Moment) -> Passage? {
  :sleep = moment.what else return none
  Passage {
    text: "{moment.who.name} gurgled through the soup, and was asleep long before the end.",
  }
}

// The turns with which a person saw their children win a role at one dinner, in order.
fn children_crowned(memory: Memory, year: Int) -> List<SeenTurn> {
  claim every won in result {
    has_seen(memory, won)
      and won.year == year
      and won.deed.is_triumph
      and memory.children.has(won.who.id)
  }

  // None that they saw is left out.
  claim every it in memory.moments {
    if it.year == year
        and memory.children.has(it.who.id)
        and it.what is :deed(deed)
        and deed.is_triumph {
      result.has(SeenTurn { year, who: it.who, deed })
    }
  }

  theirs = memory.moments.filter(it => it.year == year and memory.children.has(it.who.id))
  turns_in(theirs).filter(it => it.deed.is_triumph)
}

// The first turn that a person saw this child take in this role, if it was at an earlier dinner.
fn first_seen(memory: Memory, won: SeenTurn) -> SeenTurn? {
  claim if result is some(first) {
    has_seen(memory, first)
      and first.who.id == won.who.id
      and first.deed.role == won.deed.role
      and first.year < won.year
  }

  // They saw no such turn before that year, or before tonight if there's none to recall.
  claim every it in memory.moments {
    if it.who.id == won.who.id and it.what is :deed(deed) and deed.role == won.deed.role {
      it.year >= (result?.year else won.year)
    }
  }

  earlier = memory.moments.filter(it => it.year < won.year and it.who.id == won.who.id)
  turns_in(earlier).filter(it => it.deed.role == won.deed.role).min_by(it => it.year)
}

spec fn has_seen(memory: Memory, turn: SeenTurn) -> Bool {
  any it in memory.moments {
    it.year == turn.year and it.who == turn.who and it.what == :deed(turn.deed)
  }
}

// A parent's word on their child's crowning. This and the recollection are routine, so
// that they have no say in whose captions go under the photograph.
fn announcement(won: SeenTurn, parent: Memory) -> Passage? {
  // A parent who handed the role down has already said so.
  if won.deed.handed_down_by?.id == parent.owner { return none }
  whose = "{parent.name}'s {wording.offspring(won.who.gender)}"
  Passage { text: "{whose} {won.who.name} was now the family's {noun(won.deed.role)}." }
}

// A parent thinks back to the child's first turn, or to their age if the caption has those words.
fn recollection(won: SeenTurn, parent: Memory, so_far: [Passage]) -> Passage? {
  first = try first_seen(parent, won)
  told = bit(first.who, first.deed).told
  recalled = if so_far.any(it => it.text.contains(told)) { "was {first.who.age}" } else { told }
  Passage { text: "{parent.name} thought back to {first.year}, when {won.who.name} {recalled}." }
}
