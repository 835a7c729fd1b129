import json
import test_tabs { css, open_tab }
import ./helpers {
  FullSight, meanings, older_save, pinned, read_save, start_again, tap_word, title, turn_pages,
  write_save,
}
import ./rules/book { Book }
import ./rules/bookmark { Bookmark }
import ./rules/cast { Cast }
import ./views/flip_notice { Sight }

with test_tabs, Sight = FullSight {}

test "Undo takes back a whole switch, and the unpinning that allowed it" {
  tab = open_tab("/")
  expect tab.is_disabled("Undo")
  tab.click("Pin the trunk")
  tap_word(tab, "bat", 1)
  tab.click("Unpin and try again")
  tab.click("Undo")
  expect meanings(tab) == ["a furry bat", "a water jug", "a treasure chest"]
  expect tab.is_visible("trunk: a treasure chest, pinned") and tab.count(css(".domino")) == 0

  // The refused tap wasn't a step, so only the pin is left to undo.
  tab.click("Undo")
  expect tab.is_visible("trunk: a treasure chest") and tab.is_disabled("Undo")
}

test "Undo never takes back a printed page, whichever tab printed it" {
  (tab, other) = (open_tab("/"), open_tab("/"))
  tap_word(tab, "bat", 1)
  if each(true, false) { turn_pages(tab, 1) } else { turn_pages(other, 1) }
  expect tab.is_disabled("Undo")
}

test "an unfinished book is only put away after asking" {
  tab = open_tab("/")
  turn_pages(tab, 1)
  tap_word(tab, "seal", 1)
  tab.click("New book")
  expect tab.is_visible("Book 1 will go on the shelf, just as it is.")
  tab.click("Keep reading")
  expect title(tab) == "Hide and Seal"

  start_again(tab)
  expect meanings(tab) == ["a furry bat", "a water jug", "a treasure chest"]
  expect tab.is_disabled("Page 2") and tab.is_disabled("Undo")
}

test "a finished book is only put away after asking, and “Keep reading” changes nothing" {
  tab = open_tab("/")
  turn_pages(tab, 7)
  tab.click("Pin the seal")
  (screen, saved) = (tab.screen(), read_save(tab))
  tab.click("New book")
  expect tab.is_visible("Book 1 will go on the shelf, just as it is.")
  if each(true, false) { tab.click("Keep reading") } else { tab.press("escape") }
  expect tab.screen() == screen and read_save(tab) == saved
  expect title(tab) == "Cocoa by Moonlight" and pinned(tab) == ["seal"]
  tab.click("Undo")
  expect pinned(tab).is_empty()

  start_again(tab)
  expect title(tab) == "Up in the Rafters" and tab.is_disabled("Page 2")
  expect tab.is_visible("Endings 1/5")
}

test "a tab that's out of date doesn't replace another tab's book unasked" {
  tab = open_tab("/")
  turn_pages(tab, 7)
  write_save(tab, older_save, is_heard: false)
  expect title(tab) == "Cocoa by Moonlight"
  tab.click("New book")
  expect read_save(tab) == older_save
  tab.click("Keep reading")
  expect read_save(tab) == older_save
}

test "each clue leads to its ending, which is counted once and outlasts the book" {
  batting = Cast().recast(:wooden_bat).recast(:ballplayer).recast(:elephant)
  (cast, ending, clue) = each(
    (batting, "The Bun in the Sky", "Give a queen something to swing."),
    (batting.recast(:measuring_stick), "The Seesaw", "Bring two long, thin bits of wood."),
    (Cast(), "Cocoa by Moonlight", "Bring a jug to a queen."),
    (Cast().recast(:measuring_stick), "Ready or Not", "No queen, and a trunk with room inside."),
    (
      Cast().recast(:measuring_stick).recast(:elephant),
      "The Lemonade Fountain",
      "An elephant, a jug and no queen.",
    ),
  )

  tab = open_tab("/")
  write_save(tab, json.encode(Bookmark(Book(cast))))
  tab.click("Endings 0/5")
  expect tab.texts(css(".clue")).has(clue)
  tab.click("Back to the book")

  turn_pages(tab, 7)
  picture = tab.attribute(css("svg[role=img]"), "aria-label")
  tab.click("Previous page")
  turn_pages(tab, 1)

  start_again(tab)
  tab.click("Endings 1/5")
  expect tab.texts(css(".found")) == [ending] and tab.count(css(".clue")) == 4
  expect not tab.texts(css(".clue")).has(clue)
  expect tab.attribute(css(".album svg[role=img]"), "aria-label") == picture
}

test "new books have the same first page, and different surprises after it" {
  tab = open_tab("/")
  var later = Set<Text>()
  for _ in 0..12 {
    start_again(tab)
    turn_pages(tab, 5)
    expect meanings(tab)[..3] == ["a furry bat", "a water jug", "a treasure chest"]
    for meaning in meanings(tab)[3..] { later.add(meaning) }
  }

  // That's every sense of the other five words.
  expect later.size == 11
}
