// Only the seed and the plans are saved, so a change that fails one of these tests rewrites
// people's albums. The people and the dinners must stay the same. The captions are pinned as they
// read today, so after a deliberate change of wording, take their fingerprints again.
import codec
import sha256
import test_tabs { css, open_tab }
import ./captions
import ./chronicle { Chronicle, Evening }
import ./family { Person }
import ./marlowes { piano_years }
import ./memory { Memory }
import ./plan { Plan }
import ./sample { played }

test "a saved game replays to the same family" {
  people = Chronicle(1, List.filled(36, Plan {})).family.people
  expect people.map(person => "{person.name} {person.role?.name else "-"}").join(", ")
    == "Priya peacemaker, Alfie dreamer, Mabel helper, Walt scholar, Umar joker, Hugo -, Gus -, "
      + "Sadie entertainer, Cleo -, Idris dreamer, Zadie -, Flo -, Kofi -, Pearl -, Ivan scholar, "
      + "Leo rebel, Ines cook"
}

// This is written as the page stores it. Each plan has a seating, jobs, chores and a story.
const saved_game = """
  \{"surname": "Okafor", "seed": 7, "plans": [
    \{"seating": [5, 0, 6, 2, 7, 1, 3, 4], "jobs": [[6, "piano"], [4, "basting"]], "teller": 5},
    \{"seating": [4, 7, 3, 6, 1, 5, 0, 2], "jobs": [[7, "quiz"], [2, "dishes"]], "teller": 6},
    \{"seating": [6, 2, 5, 4, 8, 7, 0, 3, 1], "jobs": [[5, "custard"], [6, "piano"]], "teller": 7}
  ]}
  """

test "a stored game opens to the same album" with test_tabs {
  tab = open_tab("/")
  tab.store(:local, "family", saved_game)
  tab.reload()
  tab.click("Album")
  expect tab.texts(css("[data-year='1966'] .name-card"))
    == ["Mina", "Sadie", "Idris", "Ned", "Lena", "Hattie", "Priya", "Yusuf", "Cal"]
  expect tab.texts(css("figcaption p")) == [
    "At 10, Idris introduced an invisible friend. But that was Priya's territory.",
    "At 7, shy Mina played the piano. Priya, Sadie, Cal and 2 others applauded.",
    "At 4, Hattie came to dinner in rubber boots. But that was Cal's territory.",
    "Mina told a story and did all the voices. Ned, Yusuf, Cal and 2 others applauded. It began in 1964, when a shy child of 7 played the piano. Now Mina was the family's entertainer.",
    "Daydreaming had fallen flat, so Idris went on strike under the table. But that was Cal's territory.",
    "Rebellion had fallen flat, so Hattie sang all six verses, standing on a chair. But that was Mina's territory. Hattie also disqualified the whole table from the quiz, but was upstaged by Yusuf.",
    "Rebellion had fallen flat, so Idris conducted an interview with the salt cellar. But that was Ned's territory. Idris spent the roast course in the kitchen, stirring the custard.",
    "Performing had fallen flat, so Hattie fetched a cushion for everyone who looked uncomfortable. But that was Sadie's territory.",
    "Lena sat down with the family for the first time. Lena applauded when Mina got the whole chorus out of a piano with no F.",
  ]
}

// This was saved before there were mentors, so its plans have no such field.
const piano_game = """
  \{"surname": "Marlowe", "seed": 1, "plans": [
    \{"seating": [0, 4, 2, 7, 6, 5, 3, 1], "jobs": [[6, "piano"]], "teller": null},
    \{"seating": [0, 4, 2, 7, 6, 5, 3, 1], "jobs": [[6, "piano"]], "teller": null},
    \{"seating": [0, 4, 8, 2, 7, 6, 5, 3, 1], "jobs": [[6, "piano"]], "teller": null},
    \{"seating": [0, 4, 8, 2, 7, 6, 5, 3, 1], "jobs": [[6, "piano"]], "teller": null}
  ], "draft": \{"seating": [0, 4, 8, 2, 7, 6, 5, 3, 1], "jobs": [[6, "piano"]], "teller": null}}
  """

test "a save from before mentors keeps its album, and can take one at its next dinner"
    with test_tabs {
  tab = open_tab("/")
  tab.store(:local, "family", piano_game)
  tab.reload()
  expect tab.value("Mentor for Hugo") == "" and not tab.is_visible("Mentor for Gus")
  tab.type("Mentor for Hugo", "Walt")
  tab.reload()
  expect tab.is_visible("The Marlowe family, 1968") and tab.value("Mentor for Hugo") == "Walt"

  tab.click("Album")
  expect tab.count(css("[data-year='1967'] [data-name=Gus] .crown.role-entertainer")) == 1
  expect fingerprint(tab.texts(css("figcaption p"))) == "bf779aca9e2163c5"
}

// Forty games have new seats, jobs, chores and a storyteller each year. In the rest the plan is
// left as it was, so newcomers find their own seats.
fn pinned_games() -> List<Chronicle> {
  List.filled_by(40, seed => played(:carelessly, u32(seed)))
    + List.filled_by(5, seed => Chronicle(u32(seed), piano_years(36)))
}

fn fingerprint(lines: [Text]) -> Text { codec.hex(sha256.sha256(lines.join("\n"))[..8]) }

fn describe_person(person: Person) -> Text {
  look = person.look
  [
    "{person.name} {person.gender.name} {person.born} {person.is_shy} {person.soft_spot.name}",
    "{look.skin.name} {look.hair.name} {look.cut.name} {look.outfit.name} {look.pattern.name}",
    "{look.has_glasses} {look.has_whiskers}",
    "{person.parents.map(id => "{id}").join("+")} {person.partner else -1}",
    "{person.role?.name else "-"} {person.parting?.name else "-"}",
    person.leanings.map((role, strength) => "{role.name} {strength}").join(" "),
  ].join(" ")
}

fn describe_evening(evening: Evening) -> Text {
  dinner = evening.dinner
  news = evening.news.map(item => match item {
    :wedding(id, role) => "{id} brought {role.name}"
    :birth(id) => "{id} born"
    :parting(id, parting) => "{id} {parting.name}"
  })

  seats = dinner.guests.map(guest => {
    "{guest.person.id} {guest.intent?.name else "-"} {guest.job?.name else "-"} {guest.is_teller}"
  })

  turns = dinner.turns.map(turn => {
    "{turn.seat} {turn.role.name} {turn.course.name} {turn.cue.name} {turn.upstaged_by else -1}"
  })

  gifts = dinner.gifts.map(gift => "{gift.from} to {gift.turn}")
  (news + seats + turns + gifts + evening.triumphs.map(at => "{at} won")).join(", ")
}

test "the pinned games have the same people" {
  people = pinned_games().flat_map(game => game.family.people.map(describe_person))
  expect fingerprint(people) == "feeb1c2ba859cafc"
}

test "the pinned games have the same news, seats, turns, tokens and crowns at every dinner" {
  evenings = pinned_games().flat_map(game => game.evenings.map(describe_evening))
  expect fingerprint(evenings) == "16c10c3a046acf80"
}

// Each year's captions: those under the photograph, and then each person's.
fn describe_captions(game: Chronicle) -> List<Text> {
  memories = game.family.people.map(person => Memory(game, person.id))
  var lines = List<Text>()
  for year in 1964..=1999 {
    written = captions.notable(memories, year) + memories.filter_map(x => captions.caption(x, year))
    lines.append(written.map(it => "{year} {it.subject} {it.note.name} {it.text}"))
  }

  lines
}

// A change of wording fails this test and not the two above.
test "the pinned games have the same captions, for everyone and for each person" {
  set_time_limit(2m)
  expect fingerprint(pinned_games().flat_map(describe_captions)) == "a4205e940949a439"
}

test "twelve games with mentors have the same people, dinners and captions" {
  set_time_limit(2m)
  games = List.filled_by(12, seed => played(:with_mentors, u32(seed)))
  expect fingerprint(games.flat_map(game => game.family.people.map(describe_person)))
    == "b6d7cc7f855c006b"
  expect fingerprint(games.flat_map(game => game.evenings.map(describe_evening)))
    == "8a74d669a1bce3ee"
  expect fingerprint(games.flat_map(describe_captions)) == "5ff5bb59bc7f4f5d"
}
