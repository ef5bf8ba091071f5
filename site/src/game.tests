import test_tabs { open_tab }

with test_tabs

const message = "Your saved family couldn't be read, so this is a new one."

test "the player is told of a save that can't be read, until dinner is served" {
  tab = open_tab("/")
  expect tab.is_visible("The Marlowe family, 1964") and not tab.is_visible(message)

  tab.store(:local, "family", "not a family")
  tab.reload()
  expect tab.is_visible("The Marlowe family, 1964") and tab.is_visible(message)

  tab.click("Serve dinner")
  expect not tab.is_visible(message)
  tab.reload()
  expect tab.is_visible("The Marlowe family, 1965") and not tab.is_visible(message)
  expect tab.stored(:local, "family.unread") == "not a family"
}
