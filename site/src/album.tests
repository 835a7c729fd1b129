// The album of endings: its clues, its count and its pictures.
import json
import test_tabs { css, open_tab }
import ./helpers {
  FullSight, casts_for, drawn, in_album, older_save, pinned, read_save, saved_text, start_again,
  title, turn_pages, write_save,
}
import ./rules/book { Book }
import ./rules/bookmark { Bookmark }
import ./rules/cast { Cast }
import ./rules/story { Page }
import ./rules/words { Sense }
import ./views/flip_notice { Sight }

with test_tabs, Sight = FullSight {}

test "each clue leads to its ending, which is counted once and outlasts the book" {
  batting = Cast().recast(:wooden_bat).recast(:ballplayer).recast(:elephant)
  (cast, ending, clue) = each(
    (batting, "The Bun in the Sky", "Give a queen something to swing."),
    (batting.recast(:measuring_stick), "The Seesaw", "Bring two long, thin bits of wood."),
    (Cast(), "Cocoa by Moonlight", "Bring a jug to a queen."),
    (Cast().recast(:measuring_stick), "Ready or Not", "No queen, and a trunk with room inside."),
    (
      Cast().recast(:measuring_stick).recast(:elephant),
      "The Lemonade Fountain",
      "An elephant, a jug and no queen.",
    ),
  )

  tab = open_tab("/")
  write_save(tab, json.encode(Bookmark(Book(cast))))
  tab.click("Endings 0/5")
  expect tab.texts(css(".clue")).has(clue)
  tab.click("Back to the book")

  turn_pages(tab, 7)
  picture = tab.attribute(css("svg[role=img]"), "aria-label")
  tab.click("Previous page")
  turn_pages(tab, 1)

  start_again(tab)
  tab.click("Endings 1/5")
  expect tab.texts(css(".found")) == [ending] and tab.count(css(".clue")) == 4
  expect not tab.texts(css(".clue")).has(clue)
  expect tab.attribute(css(".album svg[role=img]"), "aria-label") == picture
}

test "the album draws an ending with the child's own cast, long after that book has gone" {
  tab = open_tab("/")
  turn_pages(tab, 5)
  tab.click("Make the ruler a measuring stick")
  turn_pages(tab, 2)
  expect title(tab) == "The Seesaw"

  cast: List<Sense> = [
    :wooden_bat, :ballplayer, :sea_seal, :computer_mouse, :sports_fan, :measuring_stick,
  ]
  expect in_album(tab, :seesaw) == cast
  start_again(tab)
  tab.reload()
  expect in_album(tab, :seesaw) == cast
}

test "an ending's picture is replaced when it's printed again, and not before" {
  tab = open_tab("/")
  turn_pages(tab, 4)
  tab.click("Make the fan a sports fan")
  turn_pages(tab, 1)
  tab.click("Make the ruler a measuring stick")
  tab.click("Make the trunk a tree trunk")
  turn_pages(tab, 2)
  expect title(tab) == "Ready or Not"
  expect in_album(tab, :hiding) == [:tree, :furry_mouse, :measuring_stick]

  tab.click("Make the trunk a treasure chest")
  tab.click("Previous page")
  turn_pages(tab, 1)
  expect drawn(tab) == [:chest, :furry_mouse, :measuring_stick]
  expect in_album(tab, :hiding) == [:tree, :furry_mouse, :measuring_stick]

  start_again(tab)
  turn_pages(tab, 4)
  tab.click("Make the fan a sports fan")
  turn_pages(tab, 1)
  tab.click("Make the ruler a measuring stick")
  tab.click("Make the trunk a treasure chest")
  turn_pages(tab, 2)
  expect title(tab) == "Ready or Not" and tab.is_visible("Endings 1/5")
  expect drawn(tab).has(:chest) and in_album(tab, :hiding) == drawn(tab)
}

test "an older save opens as it was, and its ending has a cast that would be given it" {
  tab = open_tab("/")
  write_save(tab, older_save)
  tab.reload()
  expect title(tab) == "Up in the Rafters" and tab.is_visible("trunk: a treasure chest, pinned")
  expect tab.is_visible("Endings 1/5")
  expect in_album(tab, :hiding) == [:chest, :furry_mouse, :measuring_stick]
}

test "whichever cast finishes a book, the album has the picture that was printed" {
  set_time_limit(5m)
  tab = open_tab("/")
  for cast in casts_for(:portrait) {
    write_save(tab, saved_text(:portrait, cast))
    turn_pages(tab, 1)
    heading = title(tab)
    ending = Page.all.first_where(page => page.title == heading) else panic("it's some page")
    printed = drawn(tab)
    expect in_album(tab, ending) == printed
  }
}

test "a spoiled cast in the album doesn't cost the reader the book or the ending" {
  tab = open_tab("/")
  turn_pages(tab, 7)
  tab.click("Pin the seal")
  text = read_save(tab)
  (rest, casts) = text.cut_text(`"casts"`)
  spoiled =
    (casts else panic("no cast was saved")).replace("queen", each("king", "measuring_stick"))
  write_save(tab, "{rest}\"casts\"{spoiled}")
  tab.reload()
  expect title(tab) == "Cocoa by Moonlight" and pinned(tab) == ["seal"]
  expect in_album(tab, :cocoa) == [:furry_bat, :jug, :queen]
}

test "a switch's puff of smoke is in the book, and never in the album" {
  tab = open_tab("/")
  write_save(tab, older_save)
  tab.click("Make the trunk a tree trunk")
  expect tab.is_visible(css(".spread .puff"))
  tab.click("Endings 1/5")
  expect tab.count(css(".album .puff")) == 0
}
