// Writes a person's caption for one year. It's given only their Memory, so it has no way to mention
// anything that they missed.
import ./family { Id, age_of_adulthood }
import ./memory { Memory }
import ./moments { Deed, Moment, Someone }
import ./wording { Side, bit, noun, reception, they }

// The most notable come last.
pub type Note = routine | effort | arrival | turning_point | triumph

pub data Caption { key subject: Id, text: Text, note: Note }

data Try { year: Int, who: Someone, deed: Deed }

// Returns none if the person wasn't at that year's dinner, or there's nothing to say.
pub fn caption(memory: Memory, year: Int) -> Caption? {
  claim if result is some(it) {
    it.subject == memory.owner and memory.moments.any(moment => moment.year == year)
  }

  tonight = memory.moments.filter(moment => moment.year == year)
  own = tonight.filter(moment => moment.who.id == memory.owner)
  earlier =
    tries(memory.moments.filter(moment => moment.year < year and moment.who.id == memory.owner))

  var sentences = own.filter_map(occasion), note = Note.routine
  if own.any(moment => moment.what is :welcome | :toast(_, _)) { note = :arrival }

  // A caption leads with the turn that went best, and the child's own choice wins a tie.
  turns = tries(own)
    .sorted_by(it => (not it.deed.is_triumph, -it.deed.givers.size, not it.deed.is_chosen))

  // A lesson follows the pupil's turns, unless that would take the last word from a crowning.
  learned = lesson(own, :pupil)
  is_crowned = turns.any(it => it.deed.is_triumph)
  if is_crowned and learned is some(sentence) { sentences.push(sentence) }
  if turns.first() is some(best) {
    (lead, lead_note) = lead_sentence(best, earlier)
    sentences.push(lead)
    if Int(lead_note) > Int(note) { note = lead_note }
    if turns.first_where(it => it.deed.role != best.deed.role) is some(other) {
      sentences.push(aside(other))
    }
  }

  if not is_crowned and learned is some(sentence) { sentences.push(sentence) }
  if attention_paid(tonight, memory.owner) is some(sentence) { sentences.push(sentence) }
  if teaching(tonight, memory.owner) is some((sentence, teaching_note)) {
    sentences.push(sentence)
    if Int(teaching_note) > Int(note) { note = teaching_note }
  }

  sentences.append(own.filter_map(moment => absence(moment, sentences.is_empty())))

  // This leaves the note alone, since that decides whose captions go under the photograph.
  for won in children_crowned(memory, year) { share_in(won, memory, edit sentences) }

  if sentences.is_empty() { return none }
  Caption { subject: memory.owner, text: sentences.join(" "), note }
}

// The captions of those with something new to tell, the most notable first.
pub fn notable(memories: [Memory], year: Int) -> List<Caption> {
  written = memories.filter_map(memory => caption(memory, year)).sorted_by(it => -Int(it.note))
  news = written.filter(it => it.note != :routine)

  // Even a quiet year gets a line or two, from the youngest there.
  if news.is_empty() { written.reversed()[..min(2, written.size)] } else { news }
}

fn tries(moments: [Moment]) -> List<Try> {
  moments.filter_map(moment => {
    :deed(deed) = moment.what else return none
    Try { year: moment.year, who: moment.who, deed }
  })
}

fn occasion(moment: Moment) -> Text? {
  name = moment.who.name
  match moment.what {
    :welcome if moment.who.age == 0 => "Baby {name} was passed round the table like the bread."
    :welcome => "{name} sat down with the family for the first time."
    :toast(absent, :died) => "{name} raised a glass to the memory of {absent}."
    :toast(absent, :moved_away) => "{name} raised a glass to {absent}, far away."
    else => none
  }
}

// Bedtime is only worth a mention if nothing else was.
fn absence(moment: Moment, is_all: Bool) -> Text? {
  name = moment.who.name
  match moment.what {
    :chore(job) =>
      "{name} spent the {moment.course.name} course in the kitchen, {wording.chore(job)}."
    :sleep if is_all => "{name} gurgled through the soup, and was asleep long before the end."
    else => none
  }
}

// Places a turn in the story of the person's earlier ones.
fn lead_sentence(now: Try, earlier: [Try]) -> (Text, Note) {
  (who, deed) = (now.who, now.deed)
  told = "{bit(who, deed).told}. {reception(deed)}"
  name = if deed.is_shy { "shy {who.name}" } else { "{who.name}" }
  alike = earlier.filter(it => it.deed.role == deed.role)

  if deed.is_triumph {
    return ("{who.name} {told} {crowning(now, alike)}", :triumph)
  }

  if deed.is_holder {
    return ("{who.name}, the family's {noun(deed.role)}, {told}", :routine)
  }

  if who.age >= age_of_adulthood { return ("{who.name} {told}", :routine) }
  if not deed.is_chosen { return ("Handed a job, {name} {told}", :effort) }

  previous =
    earlier.last_where(it => it.deed.is_chosen) else return ("At {who.age}, {name} {told}", :effort)
  won = earlier
    .filter(it => it.year == previous.year and it.deed.is_chosen)
    .sum(it => it.deed.givers.size)
  if previous.deed.role == deed.role {
    return ("{persistence(won, now.year % 2 == 0)}, {name} {told}", :effort)
  }

  if not alike.is_empty() and alike.all(it => not it.deed.is_chosen) {
    opening = "It had started as a job, but now {who.name}'s heart was in it."
    return ("{opening} {they(who.gender)} {told}", :turning_point)
  }

  if won >= 2 { return ("For a change, {name} {told}", :effort) }
  fate = if won == 0 { "fallen flat" } else { "barely caught on" }
  ("{wording.pursuit(previous.deed.role)} had {fate}, so {name} {told}", :turning_point)
}

// Each opening has two forms, so that one year doesn't read just like the last.
table persistence(tokens_last_time: Int, is_even_year: Bool) -> Str {
  0..=1 | true  => "Not put off yet"
  0..=1 | false => "Giving it another go"
  2..=4 | true  => "Warming to it"
  2..=4 | false => "A little bolder now"
  _     | true  => "Flushed with success"
  _     | false => "Sure of an audience"
}

fn crowning(now: Try, alike: [Try]) -> Text {
  role = noun(now.deed.role)
  first = alike.first() else return "In a single evening, the family had found its {role}."
  child = if first.deed.is_shy {
    "a shy child of {first.who.age}"
  } else {
    "a child of {first.who.age}"
  }

  told = bit(first.who, first.deed).told
  beginning = if told == bit(now.who, now.deed).told {
    "It began the same way in {first.year}, with {child}."
  } else {
    "It began in {first.year}, when {child} {told}."
  }

  succession = now.deed.lesson.map(it => ", as {it.mentor.name} had been") else ""
  "{beginning} Now {now.who.name} was the family's {role}{succession}."
}

// Tells of the first coached turn among these moments.
fn lesson(moments: [Moment], side: Side) -> Text? {
  for moment in moments {
    if moment.what is :deed(deed) and deed.lesson is some(it) {
      return wording.lesson_told(side, moment.who, deed.role, moment.course, it)
    }
  }

  none
}

// The lesson that a mentor gave tonight, and the role if they handed it down.
fn teaching(tonight: [Moment], owner: Id) -> (Text, Note)? {
  coached = tonight.filter(it => it.what is :deed(deed) and deed.lesson?.mentor.id == owner)
  told = try lesson(coached, :mentor)
  won = tries(coached).first_where(it => it.deed.is_triumph) else return (told, :effort)
  mentor = (try won.deed.lesson).mentor
  ("{told} {wording.handing_down(mentor.name, won.deed.role, won.who.name)}", :turning_point)
}

// The turns with which a person saw their children win a role at one dinner, in order.
fn children_crowned(memory: Memory, year: Int) -> List<Try> {
  claim every won in result {
    has_seen(memory, won)
      and won.year == year
      and won.deed.is_triumph
      and memory.children.has(won.who.id)
  }

  // None that they saw is left out.
  claim every it in memory.moments {
    if it.year == year
        and memory.children.has(it.who.id)
        and it.what is :deed(deed)
        and deed.is_triumph {
      result.has(Try { year, who: it.who, deed })
    }
  }

  theirs = memory.moments.filter(it => it.year == year and memory.children.has(it.who.id))
  tries(theirs).filter(it => it.deed.is_triumph)
}

// The first turn that a person saw this child take in this role, if it was at an earlier dinner.
fn first_seen(memory: Memory, won: Try) -> Try? {
  claim if result is some(first) {
    has_seen(memory, first)
      and first.who.id == won.who.id
      and first.deed.role == won.deed.role
      and first.year < won.year
  }

  // They saw no such turn before that year, or before tonight if there's none to recall.
  claim every it in memory.moments {
    if it.who.id == won.who.id and it.what is :deed(deed) and deed.role == won.deed.role {
      it.year >= (result?.year else won.year)
    }
  }

  earlier = memory.moments.filter(it => it.year < won.year and it.who.id == won.who.id)
  tries(earlier).filter(it => it.deed.role == won.deed.role).min_by(it => it.year)
}

spec fn has_seen(memory: Memory, turn: Try) -> Bool {
  any it in memory.moments {
    it.year == turn.year and it.who == turn.who and it.what == :deed(turn.deed)
  }
}

// Adds a child's crowning to their parent's caption.
fn share_in(won: Try, parent: Memory, edit sentences: List<Text>) {
  child = won.who

  // A parent who handed the role down has already said so.
  if won.deed.lesson?.mentor.id != parent.owner {
    whose = "{parent.name}'s {wording.offspring(child.gender)}"
    sentences.push("{whose} {child.name} was now the family's {noun(won.deed.role)}.")
  }

  first = first_seen(parent, won) else return
  told = bit(first.who, first.deed).told
  recalled = if sentences.any(it => it.contains(told)) { "was {first.who.age}" } else { told }
  sentences.push("{parent.name} thought back to {first.year}, when {child.name} {recalled}.")
}

fn aside(other: Try) -> Text {
  (who, deed) = (other.who, other.deed)
  outcome = if deed.upstaged_by is some(rival) {
    ", but was upstaged by {rival.name}"
  } else if deed.givers.is_empty() {
    if deed.is_noticed { ", but got no more than a glance" } else { ", unnoticed" }
  } else {
    ""
  }

  "{who.name} also {bit(who, deed).told}{outcome}."
}

// Says where an adult's attention went. The album is about the children, so they come first.
fn attention_paid(tonight: [Moment], owner: Id) -> Text? {
  noticed = tries(tonight).filter(it => it.deed.givers.any(giver => giver.id == owner))
  favorite = try noticed.max_by(it => {
    (it.who.age < age_of_adulthood, it.deed.givers.count(giver => giver.id == owner))
  })

  giver = try favorite.deed.givers.first_where(giver => giver.id == owner)
  told = bit(favorite.who, favorite.deed).told
  "{giver.name} {wording.response(favorite.deed.role)} when {favorite.who.name} {told}."
}
