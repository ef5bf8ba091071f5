import test_tabs { css }
import ./plan { Plan }
import ./sample { adult, child }
import ./visits { open_game }

test "the tally tells those who missed out from those who still have time" {
  placed = adult(0, "Gus", role: :joker).person
  missed = Person { ..child(1, "Ida", :joker).person, born: last_year - 18 }
  young = Person { ..missed, born: last_year - 16 }
  expect tally([placed, missed])
    == "Of the 2 children who were raised at this table, 1 grew into a role."
  expect tally([placed, missed, young]).ends_with("1 grew into a role. Another still has time.")
  expect tally([placed, young, young]).ends_with("Another 2 still have time.")
}

// Hugo always means to try the dreamer, whose course is the pudding.
test "a child who washed up instead of ever taking a turn was still raised here" with test_tabs {
  var plan = Plan {}
  plan.assign(5, :dishes)
  tab = open_game(List.filled(36, plan))
  expect tab.has_text(css(".bulletin"), "Of the 9 children")
  tab.click("Hugo, who grew up in the audience")
  expect tab.texts(css(".life h3")) == ["Hugo, who grew up in the audience"]
}
