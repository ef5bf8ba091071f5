import test_tabs { css, open_tab }

test "the family is drawn at its table, with three tokens for each adult" with test_tabs {
  tab = open_tab("/")
  expect tab.count(css(".sitter")) == 8 and tab.count(css(".crown")) == 5
  expect tab.count(css(".token")) == 15
}
