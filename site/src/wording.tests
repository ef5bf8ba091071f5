// These words reach past the evening, or out of the room.
const far_words: List<Text> = [
  "year", "month", "week", "day", "decade", "yesterday", "tomorrow", "morning", "afternoon", "long",
  "old", "ago", "since", "earlier", "later", "afterward", "once", "again", "still", "until", "ever",
  "never", "always", "forever", "next", "last", "first", "usual", "would", "had", "school", "work",
  "home", "kitchen", "garden", "stairs", "upstairs", "outside",
]

// Each of these has such a word, and has been read.
const within_the_evening: List<Text> = [
  // The word is part of what someone says at the table.
  "repeated something overheard on the stairs",
  "reported who had cried at school",
  "had news about the people at number nine",
  "knew exactly why the postman had been moved",
  "read out a postcard that was meant for next door",
  "demanded to know why they always had turkey",
  // It all happens in front of the table.
  "told a very long story with a terrible punchline",
  "noticed that two postcards had the same postmark",
  "rearranged the fruit bowl into a still life",
  "dished up in perfect order, eldest first",
  "told a story and found everyone a footstool first",
  "turned up with a pie nobody had asked for",
  "got every last lump out of the gravy",
  "split the last potato into equal shares",
  "came down the stairs on a tea tray",
]

// Each bit's telling that has one of these words, or its plural.
fn tellings_with(words: [Text]) -> List<Text> {
  tellings = bits.values().flat_map(choices => choices.map(choice => copy choice.told))
  tellings.filter(told => {
    told.replace(",", "")
      .split(' ')
      .list()
      .any(it => words.any(word => it == word or it == "{word}s"))
  })
}

// If a new line fails this, reword it, or list it above if everyone at the table would witness it.
test "no bit tells of another time or place, except in what someone says" {
  reaching = tellings_with(far_words)
  expect reaching.filter(told => not within_the_evening.has(told)) == []
  expect within_the_evening.filter(told => not reaching.has(told)) == []
}

// These words bring in the others at the table, or say what a deed brought about.
const response_words: List<Text> = [
  "everyone", "everybody", "anyone", "somebody", "nobody", "grown-up", "adult", "family",
  "audience", "room", "side", "mind", "argument", "debate", "sulk", "request", "hug", "laugh",
  "cheer", "tear", "applause", "got", "made", "kept", "left", "sent", "won", "took", "turned",
  "changed", "settled", "ended", "stopped", "silenced", "persuaded", "convinced", "fooled",
  "amazed", "impressed",
]

// Each of these has such a word, and would still be true if nobody paid any attention.
const needing_no_response: List<Text> = [
  "made eleven puns about soup",
  "drew everybody on a napkin",
  "fetched a cushion for everyone who looked uncomfortable",
  "told a story and found everyone a footstool first",
  "turned up with a pie nobody had asked for",
  "got every last lump out of the gravy",
  "took issue with the government, and the gravy",
  "opened the debate by putting the turkey on trial",
  "opened the debate by disagreeing with everyone",
  "told two grown-ups to say sorry",
  "went round the table offering hugs",
  "found a way for both sides to be right",
  "quietly moved the carving knife out of an argument",
  "gave a toast that left nobody out",
  "told a story in which everyone made up",
  "waltzed round the room with the hat stand",
  "got the whole chorus out of a piano with no F",
  "wondered aloud whether puddings mind",
  "spent the wish on somebody else",
  "told a story that ended on a cliff edge",
  "made a pea disappear",
  "tried a spot of mind reading",
  "shuffled the cards and turned up four aces",
]

// A bit is picked without regard to how its turn went, so it has to fit one that was upstaged or
// unnoticed. If a new line fails this, reword it, or list it above if it needs nobody to join in.
test "a bit tells only what its doer did, and leaves the response to the next sentence" {
  suspects = tellings_with(response_words)
  expect suspects.filter(told => not needing_no_response.has(told)) == []
  expect needing_no_response.filter(told => not suspects.has(told)) == []
}

test "each of a pair's lessons differs from the last by more than its number" {
  (side, number) = (each(Side.all), each(2..14))
  pupil = Someone { id: 0, name: "Ida", gender: :female, age: 4 + number }
  mentor = Someone { id: 1, name: "Ray", gender: :male, age: 40 }
  last = lesson_told(side, pupil, :joker, :soup, Lesson { mentor, number: number - 1 })
  expect lesson_told(side, pupil, :joker, :soup, Lesson { mentor, number })
    != last.replace(ordinals[number - 2], ordinals[number - 1])
}
