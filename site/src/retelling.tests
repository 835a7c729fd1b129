import test_tabs { css, open_tab }
import ./helpers {
  FullSight, covers, drawn, flipped, meanings, on_cover, open_book, page_count, pinned, read_save,
  retell, shelve_books, shelved_numbers, take_down, tap_cover, title, turn_pages, write_save,
}
import ./views/flip_notice { Sight }

with test_tabs, Sight = FullSight {}

// This was saved before there was a shelf.
const finished_save = `{"book":{"pages":["rafters","runaway","airlift","whiskers","socket","handshake","portrait","cocoa"],"cast":{"senses":["furry_bat","jug","chest","wax_seal","bird_crane","furry_mouse","electric_fan","queen"]},"pins":[]},"open_at":7,"endings":["cocoa"],"casts":[["cocoa",{"senses":["furry_bat","jug","chest","wax_seal","bird_crane","furry_mouse","electric_fan","queen"]}]]}`

test "another ending takes one new page, and the first is still on the shelf" {
  tab = open_tab("/")
  write_save(tab, finished_save)
  tab.reload()
  expect open_book(tab) == "Book 1" and covers(tab).is_empty()
  retell(tab, "Try another ending")
  expect title(tab) == "Say Cheese!" and page_count(tab) == 7
  expect tab.texts(css(".member.changed b")) == ["bat", "pitcher", "trunk", "crane"]

  turn_pages(tab, 1)
  expect title(tab) == "The Bun in the Sky" and tab.is_visible("Endings 2/5")

  take_down(tab, 1)
  expect title(tab) == "Cocoa by Moonlight" and drawn(tab).has(:furry_bat)
  expect shelved_numbers(tab) == [2]
}

test "a retelling has the same cast, but those it hasn't met are hidden and unpinned" {
  tab = open_tab("/")
  turn_pages(tab, 5)
  for word in ["ruler", "pitcher"] { tab.click("Pin the {word}") }
  tab.click("Page 2")
  retell(tab, "Tell it again from here")
  expect page_count(tab) == 2 and meanings(tab).size == 4 and pinned(tab) == ["pitcher"]
  expect tab.is_disabled("Undo")

  turn_pages(tab, 4)
  expect title(tab) == "How Do You Do?" and drawn(tab).has(:queen) and pinned(tab) == ["pitcher"]

  take_down(tab, 1)
  expect title(tab) == "Hide and Seal" and page_count(tab) == 6
  expect pinned(tab) == ["pitcher", "ruler"]
}

test "a retelling keeps the meaning of a word that it hasn't met" {
  tab = open_tab("/")
  turn_pages(tab, 2)
  tab.click("Make the crane a building crane")
  tab.click("Page 1")
  retell(tab, "Tell it again from here")
  turn_pages(tab, 2)
  expect open_book(tab) == "Book 2" and meanings(tab)[4] == "a building crane"
}

test "“Tell it my way” prints the page that refused a switch another way" {
  tab = open_tab("/")
  turn_pages(tab, 2)
  before = meanings(tab)
  tab.click("Make the crane a paper crane")
  expect tab.is_visible("The crane can’t be a paper crane! Page 3 says:")
  retell(tab, "Tell it my way")
  expect open_book(tab) == "Book 2" and title(tab) == "The Flying Ferry" and page_count(tab) == 3
  expect meanings(tab) == before[..4] + ["a paper crane"] and tab.is_disabled("Undo")
  expect tab.is_focused(css("#news"))
  expect covers(tab) == ["Book 1, Up and Over, 3 pages"] and on_cover(tab, 1).has(:bird_crane)
}

test "“Tell it my way” pulls out just the pins that are in the way, and only in the copy" {
  tab = open_tab("/")
  turn_pages(tab, 7)
  for word in ["trunk", "ruler"] { tab.click("Pin the {word}") }
  tab.click("Make the bat a wooden bat")
  expect tab.is_visible("The bat can’t be a wooden bat! Page 8 says:")
  retell(tab, "Tell it my way")
  expect title(tab) == "The Bun in the Sky" and tab.is_visible("Endings 2/5")
  expect flipped(tab) == ["pitcher", "trunk", "crane"] and pinned(tab) == ["ruler"]

  take_down(tab, 1)
  expect pinned(tab) == ["trunk", "ruler"] and flipped(tab).is_empty()
}

test "“Tell it my way” isn't offered where unpinning would do" {
  tab = open_tab("/")
  tab.click("Pin the trunk")
  tab.click("Make the bat a wooden bat")
  expect tab.is_visible("Unpin and try again") and not tab.is_visible("Tell it my way")
}

test "backing out of “Tell it my way” leaves the refusal, the pins and Undo" {
  tab = open_tab("/")
  turn_pages(tab, 7)
  tab.click("Pin the trunk")
  tab.click("Make the bat a wooden bat")
  (screen, saved) = (tab.screen(), read_save(tab))
  tab.click("Tell it my way")
  tab.click("Keep reading")
  expect tab.screen() == screen and read_save(tab) == saved
}

test "a retelling asks first, and on a full shelf it needs room" {
  set_time_limit(2m)
  tab = open_tab("/")
  shelve_books(tab, 11)
  turn_pages(tab, 2)
  for question in ["Book 12 will go on the shelf, just as it is.", "The shelf is full"] {
    tab.click("Previous page")
    saved = read_save(tab)
    tab.click("Tell it again from here")
    expect tab.is_visible(question)
    tab.click("Keep reading")
    expect read_save(tab) == saved

    tab.click("Tell it again from here")
    if question != "The shelf is full" {
      tab.click("Tell it again")
    } else {
      tap_cover(tab, 2)
      tab.click("Give it away")
    }
  }

  expect open_book(tab) == "Book 14" and page_count(tab) == 1
  expect shelved_numbers(tab) == [13, 12, 11, 10, 9, 8, 7, 6, 5, 4, 3, 1]
}

test "after a retelling by keyboard, the focus is at the top of the new book" {
  tab = open_tab("/")
  turn_pages(tab, 7)
  tab.press_in("Try another ending", "enter")
  tab.press_in("Tell it again", "enter")
  expect tab.is_focused(css("#book-number"))
}
