// Tapping one spot never gives a book away. The child has to move to say yes.
import json
import test_tabs { BrowserTab, css, open_tab, wait }
import ./helpers { cover, open_book, shelved_numbers, turn_pages }
import ./rules/shelf { with_shelved }

with test_tabs

// Book 13 is open at its second page, so a new book needs room.
fn open_with_no_room(width: Int, height: Int) -> BrowserTab {
  tab = open_tab("/")
  tab.resize(width, height)
  tab.store(:local, "bookmark", json.encode(with_shelved(12)))
  turn_pages(tab, 1)
  tab
}

test "six slow taps on a cover give nothing away, but moving to “Give it away” does" {
  set_time_limit(2m)
  tab = open_with_no_room(390, 844)
  tab.click("New book")
  tab.hover(css(cover(9)))
  for _ in 0..6 {
    tab.pointer_down()
    tab.pointer_up()
    wait(700ms)
  }

  expect open_book(tab) == "Book 13" and tab.is_visible("Shelf 12/12")
  expect tab.is_visible("Give away Book 9?")
  tab.click("Give it away")
  expect open_book(tab) == "Book 14"
  expect shelved_numbers(tab) == [13, 12, 11, 10, 8, 7, 6, 5, 4, 3, 2, 1]
}
