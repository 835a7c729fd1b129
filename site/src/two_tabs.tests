// Two tabs share one save. A tap or a yes applies to the book that the child was shown, whatever
// the other tab has done.
import test_tabs { BrowserTab, css, open_tab }
import ./helpers {
  FullSight, cover, covers, meanings, older_save, open_book, open_shelf, page_count, read_save,
  shelve_books, shelved_numbers, start_again, take_down, tap_cover, tap_word, title, turn_pages,
  write_save,
}
import ./views/flip_notice { Sight }

with test_tabs, Sight = FullSight {}

// Takes some steps in a copy of the tab's browser, and saves what comes of them without the tab's
// hearing. Gives what was saved.
fn behind_its_back(tab: BrowserTab, steps: fn(BrowserTab)) -> Text {
  other = open_tab("/", browser: "elsewhere")
  write_save(other, read_save(tab))
  steps(other)
  write_save(tab, read_save(other), is_heard: false)
  read_save(other)
}

test "two tabs share one book, and a stale refusal is dropped" {
  (first, second) = (open_tab("/"), open_tab("/"))
  first.click("Pin the trunk")
  tap_word(second, "bat", 1)
  expect second.count(css(".objection")) == 1
  tap_word(first, "trunk", 3)
  expect second.count(css(".objection")) == 0 and meanings(second)[2] == "an elephant’s trunk"
}

test "Undo never takes back a printed page, whichever tab printed it" {
  (tab, other) = (open_tab("/"), open_tab("/"))
  tap_word(tab, "bat", 1)
  if each(true, false) { turn_pages(tab, 1) } else { turn_pages(other, 1) }
  expect tab.is_disabled("Undo")
}

test "a book that another tab has taken down isn't given away" {
  (first, second) = (open_tab("/"), open_tab("/"))
  shelve_books(first, 2)
  open_shelf(first)
  first.click("Give away Book 2")
  expect first.is_visible("Give it away")
  take_down(second, 2)
  expect not first.is_visible("Give it away")
  first.click("Back to the book")
  for tab in [first, second] {
    expect open_book(tab) == "Book 2" and page_count(tab) == 2 and shelved_numbers(tab) == [1]
  }

  // It can still ask another question.
  start_again(first)
  expect shelved_numbers(second) == [2, 1]
}

test "a tap in a book that's no longer open changes no book" {
  tab = open_tab("/")
  shelve_books(tab, 1)
  turn_pages(tab, 1)
  tab.click("Pin the seal")
  text = behind_its_back(tab, other => take_down(other, 1))
  tab.click(each("Make the trunk a tree trunk", "Pin the bat", "Undo", "Next page", "Page 1"))
  expect read_save(tab) == text
  expect open_book(tab) == "Book 1" and tab.is_disabled("Undo") and tab.count(css(".domino")) == 0
}

test "a tab that's out of date doesn't replace another tab's book unasked" {
  tab = open_tab("/")
  turn_pages(tab, 7)
  write_save(tab, older_save, is_heard: false)
  expect title(tab) == "Cocoa by Moonlight"
  tab.click("New book")
  expect read_save(tab) == older_save
  tab.click("Keep reading")
  expect read_save(tab) == older_save
}

test "a yes to “New book” does nothing once another book is open" {
  tab = open_tab("/")
  shelve_books(tab, 1)
  tab.click("New book")
  text = behind_its_back(tab, other => take_down(other, 1))
  tab.click("Start again")
  expect read_save(tab) == text
}

test "a yes to “Try another ending” does nothing once another tab's pin leaves none" {
  set_time_limit(2m)
  tab = open_tab("/")
  turn_pages(tab, 7)
  is_full = each(false, true)
  if is_full {
    start_again(tab)
    shelve_books(tab, 11)
    turn_pages(tab, 1)
    take_down(tab, 1)
  }

  tab.click("Try another ending")
  if is_full { tab.press_in(css(cover(2)), "enter") }
  if each(true, false) {
    open_tab("/").click("Pin the bat")
  } else {
    _ = behind_its_back(tab, other => other.click("Pin the bat"))
  }

  text = read_save(tab)
  tab.click(if is_full { "Give it away" } else { "Tell it again" })
  expect read_save(tab) == text and tab.count(css("dialog")) == 0
  expect open_book(tab) == "Book 1" and tab.is_visible("bat: a furry bat, pinned")
}

test "a tap or a yes does nothing to a shelved book that has moved, even if it's back" {
  tab = open_tab("/")
  shelve_books(tab, 2)
  open_shelf(tab)
  (is_giving, is_back) = (each(true, false), each(true, false))
  if is_giving { tab.click("Give away Book 2") }
  text = behind_its_back(tab, other => {
    take_down(other, 2)
    if is_back { shelve_books(other, 1) }
  })

  if is_giving { tab.click("Give it away") } else { tap_cover(tab, 2) }
  expect read_save(tab) == text
}

test "a book that has grown since it was to be let go is shelved, or else stays open" {
  set_time_limit(2m)
  (first, second) = (open_tab("/"), open_tab("/"))
  count = each(1, 12)
  shelve_books(first, count)
  first.click("New book")
  turn_pages(second, 1)
  text = read_save(second)
  first.click("Start again")
  if count == 12 {
    expect read_save(first) == text
  } else {
    expect shelved_numbers(first) == [2, 1]
  }
}

test "no book is given away to make room for one that's no longer open" {
  set_time_limit(2m)
  tab = open_tab("/")
  shelve_books(tab, 12)
  turn_pages(tab, 1)
  tab.click("New book")
  tap_cover(tab, 1)
  if each(true, false) {
    take_down(open_tab("/"), 5)
  } else {
    _ = behind_its_back(tab, other => take_down(other, 5))
    tab.click("Give it away")
  }

  expect open_book(tab) == "Book 5" and tab.count(css("dialog")) == 0
  expect shelved_numbers(tab) == [13, 12, 11, 10, 9, 8, 7, 6, 4, 3, 2, 1]
}

test "a child isn't asked to make room that another tab has made" {
  set_time_limit(2m)
  (first, second) = (open_tab("/"), open_tab("/"))
  shelve_books(first, 12)
  turn_pages(first, 1)
  first.click("New book")
  expect first.is_visible("The shelf is full")
  open_shelf(second)
  second.click("Give away Book 4")
  second.click("Give it away")
  expect not first.is_visible("The shelf is full")
  expect open_book(first) == "Book 13" and covers(first).size == 11
}
