// "New book" asks first, and begins with the same first page.
import test_tabs { open_tab }
import ./helpers {
  FullSight, meanings, pinned, read_save, start_again, tap_word, title, turn_pages,
}
import ./rules/book { Book }
import ./views/flip_notice { Sight }

with test_tabs, Sight = FullSight {}

test "an unfinished book is only put away after asking" {
  tab = open_tab("/")
  turn_pages(tab, 1)
  tap_word(tab, "seal", 1)
  tab.click("New book")
  expect tab.is_visible("Book 1 will go on the shelf, just as it is.")
  tab.click("Keep reading")
  expect title(tab) == "Hide and Seal"

  start_again(tab)
  expect meanings(tab) == ["a furry bat", "a water jug", "a treasure chest"]
  expect tab.is_disabled("Page 2") and tab.is_disabled("Undo")
}

test "a finished book is only put away after asking, and “Keep reading” changes nothing" {
  tab = open_tab("/")
  turn_pages(tab, 7)
  tab.click("Pin the seal")
  (screen, saved) = (tab.screen(), read_save(tab))
  tab.click("New book")
  expect tab.is_visible("Book 1 will go on the shelf, just as it is.")
  if each(true, false) { tab.click("Keep reading") } else { tab.press("escape") }
  expect tab.screen() == screen and read_save(tab) == saved
  expect title(tab) == "Cocoa by Moonlight" and pinned(tab) == ["seal"]
  tab.click("Undo")
  expect pinned(tab).is_empty()

  start_again(tab)
  expect title(tab) == "Up in the Rafters" and tab.is_disabled("Page 2")
  expect tab.is_visible("Endings 1/5")
}

test "new books have the same first page, and different surprises after it" {
  tab = open_tab("/")
  var later = Set<Text>()
  for _ in 0..12 {
    start_again(tab)
    turn_pages(tab, 5)
    expect meanings(tab)[..3] == ["a furry bat", "a water jug", "a treasure chest"]
    for meaning in meanings(tab)[3..] { later.add(meaning) }
  }

  // That's every sense of the other five words.
  expect later.size == 11
}
