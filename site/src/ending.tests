import ./sample { adult, child }

test "the tally tells those who missed out from those who still have time" {
  placed = adult(0, "Gus", role: :joker).person
  missed = Person { ..child(1, "Ida", :joker).person, born: last_year - 18 }
  young = Person { ..missed, born: last_year - 16 }
  expect tally([placed, missed])
    == "Of the 2 children who were raised at this table, 1 grew into a role."
  expect tally([placed, missed, young]).ends_with("1 grew into a role. Another still has time.")
  expect tally([placed, young, young]).ends_with("Another 2 still have time.")
}
