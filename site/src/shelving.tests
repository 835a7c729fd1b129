import json
import test_tabs { css, open_tab }
import ./helpers {
  FullSight, cover, covers, in_album, older_save, on_cover, open_book, open_shelf, page_count,
  pinned, read_save, shelve_books, shelved_numbers, start_again, take_down, tap_cover, title,
  turn_pages, write_save,
}
import ./rules/bookmark { Bookmark }
import ./rules/cast { Cast }
import ./rules/words { Word }
import ./views/flip_notice { Sight }

with test_tabs, Sight = FullSight {}

test "a book that's put away outlasts a reload, and comes back as it was" {
  tab = open_tab("/")
  turn_pages(tab, 7)
  tab.click("Pin the seal")
  tab.click("Page 3")
  start_again(tab)
  tab.reload()
  expect tab.is_visible("Shelf 1/12") and covers(tab) == ["Book 1, Cocoa by Moonlight, 8 pages"]

  take_down(tab, 1)
  expect title(tab) == "Up and Over" and pinned(tab) == ["seal"] and page_count(tab) == 8
  expect tab.is_disabled("Undo") and tab.is_visible("Shelf 0/12") and covers(tab).is_empty()
}

test "on a full shelf, the child chooses a book to give away, or backs out" {
  set_time_limit(2m)
  tab = open_tab("/")
  shelve_books(tab, 12)
  expect shelved_numbers(tab) == [12, 11, 10, 9, 8, 7, 6, 5, 4, 3, 2, 1]

  turn_pages(tab, 1)
  tab.click("Pin the bat")
  (screen, saved) = (tab.screen(), read_save(tab))
  tab.click("New book")
  expect tab.is_visible("The shelf is full")
  tap_cover(tab, 3)
  tab.click("Keep it")
  tab.click("Keep reading")
  expect tab.screen() == screen and read_save(tab) == saved

  take_down(tab, 5)
  tab.click("New book")
  tap_cover(tab, 1)
  expect tab.is_visible("Give away Book 1?")
  tab.click("Give it away")
  expect open_book(tab) == "Book 14"
  expect shelved_numbers(tab) == [5, 13, 12, 11, 10, 9, 8, 7, 6, 4, 3, 2]

  tab.click("New book")
  expect tab.is_visible("Book 14 has only its first page, so it will be let go.")
  tab.click("Start again")
  expect open_book(tab) == "Book 15" and tab.is_visible("Shelf 12/12")
}

test "a cover has its book's cast, and nothing on the shelf changes the album" {
  tab = open_tab("/")
  turn_pages(tab, 4)
  tab.click("Make the fan a sports fan")
  turn_pages(tab, 1)
  tab.click("Make the ruler a measuring stick")
  tab.click("Make the trunk a tree trunk")
  turn_pages(tab, 2)
  expect title(tab) == "Ready or Not"
  tab.click("Make the trunk a treasure chest")
  start_again(tab)
  expect on_cover(tab, 1) == [:chest, :furry_mouse, :measuring_stick]
  expect in_album(tab, :hiding) == [:tree, :furry_mouse, :measuring_stick]

  take_down(tab, 1)
  tab.click("Previous page")
  turn_pages(tab, 1)
  start_again(tab)
  open_shelf(tab)
  tab.click("Give away Book 1")
  tab.click("Give it away")
  tab.click("Back to the book")
  expect tab.is_visible("Shelf 0/12") and tab.is_visible("Endings 1/5")
  expect in_album(tab, :hiding) == [:tree, :furry_mouse, :measuring_stick]
}

test "a switch's puffs of smoke are in the open book, and never on a cover" {
  tab = open_tab("/")
  shelve_books(tab, 1)
  tab.click("Make the bat a wooden bat")
  open_shelf(tab)
  expect tab.count(css(".spread .puff")) == 3 and tab.count(css("{cover(1)} .puff")) == 0
  tab.click("Back to the book")

  expect on_cover(tab, 1) == [:furry_bat, :jug, :chest, :wax_seal]
  expect tab.texts(css(".domino b")) == [
    "The bat is a wooden bat",
    "The pitcher is a baseball player",
    "The trunk is an elephant’s trunk",
  ]
}

test "opening another book ends Undo and the explanation, and giving one away doesn't" {
  tab = open_tab("/")
  shelve_books(tab, 2)
  tab.click("Make the bat a wooden bat")
  open_shelf(tab)
  tab.click("Give away Book 2")
  tab.click("Keep it")
  tab.click("Give away Book 1")
  tab.click("Give it away")
  tab.click("Back to the book")
  expect shelved_numbers(tab) == [2] and tab.is_enabled("Undo") and tab.count(css(".domino")) == 3

  take_down(tab, 2)
  expect tab.is_disabled("Undo") and tab.count(css(".domino")) == 0
}

test "the fullest shelf, of twelve finished books with every word pinned, outlasts a reload" {
  set_time_limit(2m)
  var bookmark = Bookmark()
  for number in 1..=13 {
    for _ in 0..7 { _ = bookmark.make(:turn_forward) }
    for word in Word.all { _ = bookmark.make(:toggle_pin(word)) }
    _ = bookmark.rearrange(:begin(number, :afresh(Cast()), none))
  }

  tab = open_tab("/")
  write_save(tab, json.encode(bookmark))
  for number in 1..=12 { take_down(tab, number) }
  tab.reload()
  expect open_book(tab) == "Book 12" and pinned(tab).size == 8 and page_count(tab) == 8
  expect shelved_numbers(tab) == [11, 10, 9, 8, 7, 6, 5, 4, 3, 2, 1, 13]
}

test "an older save opens as Book 1, with an empty shelf" {
  tab = open_tab("/")
  write_save(tab, older_save)
  tab.reload()
  expect open_book(tab) == "Book 1" and pinned(tab) == ["trunk"] and covers(tab).is_empty()
}

test "a spoiled book costs only itself, whether it's open or shelved" {
  tab = open_tab("/")
  shelve_books(tab, 1)
  tab.click("Make the bat a wooden bat")
  shelve_books(tab, 1)
  tab.click("Make the bat a wooden bat")
  turn_pages(tab, 6)

  // Only the open book has the photograph, and only Book 1 has the seal that rolls away.
  is_open = each(true, false)
  text = read_save(tab)
  write_save(tab, text.replace(if is_open { "portrait" } else { "runaway" }, "picnic"))
  tab.reload()
  if is_open {
    expect open_book(tab) == "Book 4" and page_count(tab) == 1 and shelved_numbers(tab) == [2, 1]
  } else {
    expect open_book(tab) == "Book 3" and page_count(tab) == 7 and shelved_numbers(tab) == [2]
  }
}
