// Checks every word of every caption in whole games. From the dinners' own records, it lists each
// passage that would be true of a person's evening and that they were there for, and a caption has
// to be made of nothing else. That list owes nothing to moments.stet, so as not to share a slip
// with it.
import ./captions
import ./chronicle { Chronicle, Evening }
import ./family { Id, Person }
import ./guests { Guest }
import ./memory { Memory }
import ./moments
import ./outlook
import ./roles { Role }
import ./sample { is_in_room, played }
import ./turns { Cue, Turn }
import ./wording { pursuit, reception, response }

type Topic =
  | birth
  | wedding
  | death
  | move
  | chore
  | bedtime
  | attention
  | aside
  | lesson_had
  | lesson_given
  | handing_down
  | son_crowned
  | daughter_crowned
  | deed_recalled
  | age_recalled
  | crowning
  | crowning_the_same_way
  | as_holder
  | as_adult
  | handed_a_job
  | first_try
  | not_put_off
  | warming
  | flushed
  | job_to_heart
  | for_a_change
  | barely_caught_on
  | fell_flat

const leads: List<Topic> = Topic.all[Int(Topic.crowning)..]

data Passage { topic: Topic, text: Text }

// A turn that someone saw. `givers` has a name for each token.
data Sight {
  year: Int,
  who: Guest,
  role: Role,
  cue: Cue,
  told: Text,
  givers: List<Text>,
  rival: Text?,
  is_noticed: Bool,
  is_triumph: Bool,
  mentor: Text?,
}

fn Sight.is_chosen(self) -> Bool { @who.intent == @role }

fn Sight.is_shy(self) -> Bool { is_shy(@who) }

fn is_shy(who: Guest) -> Bool {
  who.person.is_shy and who.person.role is none and who.age < 18
}

// Whether any other grown-up in the room is near enough. A job or the story reaches every seat, and
// any other turn carries three chairs each way, or one for a shy child.
fn is_in_earshot(guests: [Guest], turn: Turn) -> Bool {
  reach = if turn.cue != :own_idea {
    guests.size
  } else if is_shy(guests[turn.seat]) {
    1
  } else {
    3
  }

  for seat, guest in guests {
    is_near = 1 <= (seat - turn.seat).abs() <= reach
    if is_near and guest.age >= 18 and is_in_room(guest, turn.course) { return true }
  }

  false
}

const script: [u8] = embed "bits.txt"
const script_lines: List<Text> = script.utf8_lossy().lines().map(line => Text(line))

fn telling(who: Guest, role: Role, cue: Cue) -> Text {
  occasion = if cue != :own_idea { cue.name } else if who.age < 12 { "young" } else { "older" }
  heading = "{role.name} | {occasion} | "
  choices = script_lines.filter(line => line.starts_with(heading))
  choices[(who.age + who.person.id) % choices.size].split_text(" | ").list()[2]
}

// Each of an evening's turns, with nothing yet said about who saw it.
fn sights_of(evening: Evening) -> List<Sight> {
  dinner = evening.dinner
  List.filled_by(dinner.turns.size, at => {
    turn = dinner.turns[at]
    gifts = dinner.gifts.filter(gift => gift.turn == at)
    Sight {
      year: dinner.year,
      who: dinner.guests[turn.seat],
      role: turn.role,
      cue: turn.cue,
      told: telling(dinner.guests[turn.seat], turn.role, turn.cue),
      givers: gifts.map(gift => copy dinner.guests[gift.from].person.name),
      rival: turn.upstaged_by.map(seat => copy dinner.guests[seat].person.name),
      is_noticed: turn.upstaged_by is none and is_in_earshot(dinner.guests, turn),
      is_triumph: evening.triumphs.has(at),
      mentor: turn.coached_by.map(seat => copy dinner.guests[seat].person.name),
    }
  })
}

fn is_seen_by(sight: Sight, guest: Guest) -> Bool {
  is_in_room(guest, if sight.cue == :story { :story } else { sight.role.course })
}

fn how_it_went(sight: Sight) -> Text {
  if sight.rival is some(rival) { return "But that was {rival}'s territory." }
  verb = response(sight.role)
  names = Map.of(sight.givers, name => (copy name, true)).keys()
  match names {
    [] if sight.is_noticed => "It got no more than a glance."
    [] => "Nobody looked up."
    [a] => "Only {a} {verb}."
    [a, b] => "{a} and {b} {verb}."
    [a, b, c] => "{a}, {b} and {c} {verb}."
    [a, b, c, d] => "{a}, {b}, {c} and {d} {verb}."
    else => "{names[..3].join(", ")} and {names.size - 3} others {verb}."
  }
}

// The ways to tell one of a person's own turns. `past` has their turns from earlier years.
fn tellings(now: Sight, past: [Sight]) -> List<Passage> {
  (name, age, noun) = (now.who.person.name, now.who.age, now.role.name)
  rest = "{now.told}. {how_it_went(now)}"
  alike = past.filter(it => it.role == now.role)
  var found = List<Passage>()

  if now.is_triumph {
    is_same = alike.first()?.told == now.told
    ending = match alike.first() {
      none => "In a single evening, the family had found its {noun}."
      some(first) => {
        child = "{if first.is_shy() { "a shy child" } else { "a child" }} of {first.who.age}"
        how = if is_same {
          "the same way in {first.year}, with {child}"
        } else {
          "in {first.year}, when {child} {first.told}"
        }

        heir = if now.mentor is some(mentor) { ", as {mentor} had been" } else { "" }
        "It began {how}. Now {name} was the family's {noun}{heir}."
      }
    }

    topic: Topic = if is_same { :crowning_the_same_way } else { :crowning }
    return [Passage { topic, text: "{name} {rest} {ending}" }]
  }

  if now.who.person.role == now.role {
    return [Passage { topic: :as_holder, text: "{name}, the family's {noun}, {rest}" }]
  }

  if age >= 18 { return [Passage { topic: :as_adult, text: "{name} {rest}" }] }
  for (topic, opening) in openings(now, past) {
    found.push(Passage {
      topic,
      text: "{opening} {if now.is_shy() { "shy " } else { "" }}{name} {rest}",
    })
  }

  if now.is_chosen()
      and not alike.is_empty()
      and alike.all(it => it.cue == :job and not it.is_chosen()) {
    they = if now.who.person.gender == :female { "She" } else { "He" }
    text = "It had started as a job, but now {name}'s heart was in it. {they} {rest}"
    found.push(Passage { topic: :job_to_heart, text })
  }

  found
}

// An opening that looks back is about the last dinner at which the child played a role of their own
// choosing. As in a child's own feelings, two tokens are a success.
fn openings(now: Sight, past: [Sight]) -> List<(Topic, Text)> {
  if not now.is_chosen() {
    return if now.cue == :job { [(:handed_a_job, "Handed a job,")] } else { [] }
  }

  last = past.last_where(it => it.is_chosen()) else return [(:first_try, "At {now.who.age},")]
  won = past.filter(it => it.year == last.year and it.role == last.role).sum(it => it.givers.size)
  match won {
    0 if last.role != now.role => [(:fell_flat, "{pursuit(last.role)} had fallen flat, so")]
    1 if last.role != now.role => [
      (:barely_caught_on, "{pursuit(last.role)} had barely caught on, so"),
    ]
    _ if last.role != now.role => [(:for_a_change, "For a change,")]
    0..=1 => [(:not_put_off, "Not put off yet,"), (:not_put_off, "Giving it another go,")]
    2..=4 => [(:warming, "Warming to it,"), (:warming, "A little bolder now,")]
    else => [(:flushed, "Flushed with success,"), (:flushed, "Sure of an audience,")]
  }
}

// The passages about turns: the guest's own, and those that they gave a token to.
fn turn_passages(guest: Guest, seen: [Sight], past: [Sight]) -> List<Passage> {
  name = guest.person.name
  var found = List<Passage>()
  for sight in seen {
    if sight.givers.has(name) {
      text = "{name} {response(sight.role)} when {sight.who.person.name} {sight.told}."
      found.push(Passage { topic: :attention, text })
    }

    if sight.who.person.id != guest.person.id { continue }
    found.append(tellings(sight, past))
    outcome = match sight.rival {
      some(rival) => ", but was upstaged by {rival}"
      none if not sight.givers.is_empty() => ""
      none => if sight.is_noticed { ", but got no more than a glance" } else { ", unnoticed" }
    }

    found.push(Passage { topic: :aside, text: "{name} also {sight.told}{outcome}." })
  }

  found
}

const ordinals: List<Text> = [
  "first", "second", "third", "fourth", "fifth", "sixth", "seventh", "eighth", "ninth", "tenth",
  "eleventh", "twelfth", "thirteenth",
]

table gesture(lessons_before: Int) -> Str {
  0 or 5 or 10 => "whispered the cues"
  1 or 6 or 11 => "nodded along"
  2 or 7 or 12 => "offered a trick of the trade"
  3 or 8       => "gave a nudge at just the right moment"
  else         => "looked on with pride"
}

// What a pupil's or a mentor's caption has to say of tonight's lesson. The lessons before it are
// counted from the earlier dinners' turns, and not from what the pupil remembers.
fn lesson_passages(guest: Guest, seen: [Sight], before: [List<Sight>]) -> List<Passage> {
  name = guest.person.name
  coached = seen.filter(it => it.mentor == name or (it.mentor is not none and it.who == guest))
  first = coached.first() else return []
  (pupil, noun) = (first.who.person.name, first.role.name)
  mentor = first.mentor else panic("a coached turn has a mentor")
  count = before.count(year => year.any(it => it.who.person.name == pupil and it.mentor == mentor))
  (which, did) = ("{ordinals[count]} lesson as the {noun}", gesture(count))
  their = if first.who.person.gender == :female { "her" } else { "his" }

  if name == pupil {
    course = if first.cue == :story { "story" } else { first.role.course.name }
    text = if count % 2 == 0 {
      "{pupil} had {their} {which} during the {course}, while {mentor} {did}."
    } else {
      "{mentor} {did} during the {course}, for {pupil}'s {which}."
    }

    return [Passage { topic: :lesson_had, text }]
  }

  text = if count % 2 == 0 {
    "{mentor} gave {pupil} {their} {which}, and {did}."
  } else {
    "Coaching {pupil} through {their} {which}, {mentor} {did}."
  }

  var found: List<Passage> = [Passage { topic: :lesson_given, text }]
  if coached.any(it => it.is_triumph) {
    found.push(Passage {
      topic: :handing_down,
      text: "{mentor} handed the {noun}'s crown to {pupil}.",
    })
  }

  found
}

// What has to end a caption, for each child that its subject saw crowned. `watched` has all the
// turns that they saw at earlier dinners, and `so_far` has the rest of the caption.
fn parent_passages(parent: Person, seen: [Sight], watched: [Sight], so_far: Str) -> List<Passage> {
  var found = List<Passage>()
  for now in seen {
    child = now.who.person
    if not (now.is_triumph and child.parents.has(parent.id)) { continue }

    if now.mentor != parent.name {
      is_girl = child.gender == :female
      whose = "{parent.name}'s {if is_girl { "daughter" } else { "son" }}"
      found.push(Passage {
        topic: if is_girl { :daughter_crowned } else { :son_crowned },
        text: "{whose} {child.name} was now the family's {now.role.name}.",
      })
    }

    then =
      watched.first_where(it => it.who.person.id == child.id and it.role == now.role) else continue
    opening = "{parent.name} thought back to {then.year}, when {child.name}"
    found.push(
      if so_far.contains(then.told) or found.any(it => it.text.contains(then.told)) {
        Passage { topic: :age_recalled, text: "{opening} was {then.year - child.born}." }
      } else {
        Passage { topic: :deed_recalled, text: "{opening} {then.told}." }
      }
    )
  }

  found
}

fn guest_at(evening: Evening, id: Id) -> Guest? {
  evening.dinner.guests.first_where(guest => guest.person.id == id)
}

// What a guest's caption has to mention. Comings and goings are told from who's at this dinner and
// who was at the last, and not from the news.
fn occasions(game: Chronicle, at: Size, guest: Guest) -> List<Passage> {
  name = guest.person.name
  var found = List<Passage>()
  chore = match guest.job {
    some(:basting) => "soup course in the kitchen, basting the bird"
    some(:custard) => "roast course in the kitchen, stirring the custard"
    some(:dishes) => "pudding course in the kitchen, washing up"
    else => ""
  }

  if chore != "" {
    found.push(Passage { topic: :chore, text: "{name} spent the {chore}." })
  }

  if at == 0 { return found }

  (before, tonight) = (game.evenings[at - 1], game.evenings[at])
  if guest_at(before, guest.person.id) is none {
    found.push(
      if guest.person.parents.is_empty() {
        Passage { topic: :wedding, text: "{name} sat down with the family for the first time." }
      } else {
        Passage { topic: :birth, text: "Baby {name} was passed round the table like the bread." }
      }
    )
  }

  eldest = tonight.dinner.guests.filter(it => is_in_room(it, :soup)).min_by(it => it.person.born)
  if eldest?.person.id != guest.person.id { return found }
  for other in before.dinner.guests {
    if guest_at(tonight, other.person.id) is not none { continue }
    found.push(toast(name, game.family.people[other.person.id]))
  }

  found
}

fn toast(name: Str, absent: Person) -> Passage {
  match absent.parting else panic("only someone who has gone misses a dinner") {
    :died => Passage {
      topic: :death,
      text: "{name} raised a glass to the memory of {absent.name}.",
    }
    :moved_away => Passage {
      topic: :move,
      text: "{name} raised a glass to {absent.name}, far away.",
    }
  }
}

// Splits a caption into true passages, using each at most once, and returns what's left over too.
fn read_caption(text: Str, take truths: List<Passage>) -> (List<Passage>, Text) {
  var used = List<Passage>(), rest = text
  while truths.find_where(it => rest.starts_with(it.text)) is some(at) {
    passage = truths.remove(at)
    rest = rest[passage.text.size..].trim()
    used.push(passage)
  }

  (used, rest)
}

// Checks each person's caption for each year, and returns the topics that came up.
fn check_album(game: Chronicle) -> Set<Topic> {
  var topics = Set<Topic>()
  sights = game.evenings.map(sights_of)
  for person in game.family.people {
    memory = Memory(game, person.id)
    var past = List<Sight>(), watched = List<Sight>()
    for at, evening in game.evenings {
      caption = captions.caption(memory, evening.dinner.year)
      guest = guest_at(evening, person.id) else {
        expect caption is none
        continue
      }

      seen = sights[at].filter(sight => is_seen_by(sight, guest))
      own = seen.filter(sight => sight.who.person.id == person.id)
      lessons = lesson_passages(guest, seen, sights[..at])
      needed = occasions(game, at, guest) + lessons
      var truths = needed + turn_passages(guest, seen, past)
      if guest.age < 3 {
        text = "{person.name} gurgled through the soup, and was asleep long before the end."
        truths.push(Passage { topic: :bedtime, text })
      }

      // Nothing else is left but a parent's share in the crownings, all of it and in order.
      (used, rest) = read_caption(caption?.text else "", truths)
      ending = parent_passages(person, seen, watched, used.map(it => copy it.text).join(" "))
      expect rest == ending.map(it => copy it.text).join(" ")
      expect caption is none or caption?.subject == person.id

      // An empty caption has no lies either, so these say what can't be left out.
      expect caption is not none or guest.age >= 18
      expect needed.filter(it => not used.has(it)) == []
      expect used.count(it => leads.has(it.topic)) == min(1, own.size)
      expect used.any(it => it.topic is :crowning | :crowning_the_same_way)
        == own.any(it => it.is_triumph)
      expect (caption?.note == :triumph) == own.any(it => it.is_triumph)
      expect used.any(it => it.topic == :aside) == (Set.of(own.map(it => it.role)).size > 1)
      expect used.any(it => it.topic == :attention) == seen.any(it => it.givers.has(person.name))
      expect guest.age >= 3 or used.size == 1

      // A routine caption would be left out from under the photograph.
      expect lessons.is_empty() or caption?.note != :routine

      for passage in used + ending { topics.add(passage.topic) }
      past.append(own)
      watched.append(seen)
    }
  }

  topics
}

test "every word of a caption is true, and was witnessed by its subject" {
  var topics = Set<Topic>()
  for seed in 0..12 {
    for game in [played(:busily, u32(seed)), played(:carelessly, u32(seed))] {
      for topic in check_album(game) { topics.add(topic) }
    }
  }

  for seed in 0..6 {
    for topic in check_album(played(:with_mentors, u32(seed))) { topics.add(topic) }
  }

  // These games reach every kind of passage.
  expect Topic.all.filter(topic => not topics.has(topic)) == []
}

test "the captions of any family are true" (seed: u32) { _ = check_album(played(:busily, seed)) }

test "the captions of any family with mentors are true" (seed: u32) {
  _ = check_album(played(:with_mentors, seed))
}

// A caption has at most two of a person's turns, but the narration has them all.
test "every turn is narrated as it went, and nobody looks up only if its card said so" (seed: u32) {
  for evening in played(:busily, seed).evenings {
    dinner = evening.dinner
    for at, sight in sights_of(evening) {
      :deed(deed) = moments.of_turn(evening, at).what else panic("a turn is a deed")
      expect reception(deed) == how_it_went(sight)

      cards = outlook.prospects(dinner.guests, dinner.turns[at].seat)
      card = cards.first_where(it => it.cue == sight.cue) else panic("each turn is on the card")
      expect (reception(deed) == "Nobody looked up.")
        == (card.text == "No grown-up is close enough to notice.")
    }
  }
}
