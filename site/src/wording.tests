// These words reach past the evening, or out of the room.
const far_words: List<Text> = [
  "year", "month", "week", "day", "decade", "yesterday", "tomorrow", "morning", "afternoon", "long",
  "old", "ago", "since", "earlier", "later", "afterward", "once", "again", "still", "until", "ever",
  "never", "always", "forever", "next", "last", "first", "usual", "would", "had", "school", "work",
  "home", "kitchen", "garden", "stairs", "upstairs", "outside",
]

// Each of these has such a word, and has been read.
const within_the_evening: List<Text> = [
  // The word is part of what someone says at the table.
  "repeated something overheard on the stairs",
  "reported who had cried at school",
  "had news about the people at number nine",
  "knew exactly why the postman had been moved",
  "read out a postcard that was meant for next door",
  "demanded to know why they always had turkey",
  // It all happens in front of the table.
  "told a very long story with a terrible punchline",
  "noticed that two postcards had the same postmark",
  "rearranged the fruit bowl into a still life",
  "dished up in perfect order, eldest first",
  "told a story and found everyone a footstool first",
  "turned up with a pie nobody had asked for",
  "got every last lump out of the gravy",
  "split the last potato into equal shares",
  "came down the stairs on a tea tray",
]

fn is_far_word(word: Str) -> Bool { far_words.any(far => word == far or word == "{far}s") }

// If a new line fails this, reword it, or list it above if everyone at the table would witness it.
test "no bit tells of another time or place, except in what someone says" {
  tellings = bits.values().flat_map(choices => choices.map(choice => copy choice.told))
  reaching = tellings.filter(told => told.replace(",", "").split(' ').list().any(is_far_word))
  expect reaching.filter(told => not within_the_evening.has(told)) == []
  expect within_the_evening.filter(told => not reaching.has(told)) == []
}

test "each of a pair's lessons differs from the last by more than its number" {
  (side, number) = (each(Side.all), each(2..14))
  pupil = Someone { id: 0, name: "Ida", gender: :female, age: 4 + number }
  mentor = Someone { id: 1, name: "Ray", gender: :male, age: 40 }
  last = lesson_told(side, pupil, :joker, :soup, Lesson { mentor, number: number - 1 })
  expect lesson_told(side, pupil, :joker, :soup, Lesson { mentor, number })
    != last.replace(ordinals[number - 2], ordinals[number - 1])
}
