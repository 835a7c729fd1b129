// How the shelf and the retellings look and work on a real screen, and by keyboard.
import test_tabs { BrowserTab, css, open_tab }
import ./helpers {
  actor, casts_for, cover, full_shelf_save, is_on_screen, meanings, open_book, open_on_screen,
  open_shelf, retell, saved_book, saved_text, shelve_books, take_down, turn_pages, write_save,
}
import ./rules/cast { Cast }
import ./rules/story { Chapter, Page }

with test_tabs

fn expect_to_fit_across(tab: BrowserTab, selector: Str, width: Int) {
  boxes = tab.bounding_boxes(css(selector))
  expect not boxes.is_empty() and not tab.overflows_horizontally(css("html"))
  expect boxes.all(box => box.x >= 0.0 and box.x + box.width <= F64(width))
}

test "neither the shelf, its questions nor the retellings scroll sideways" {
  set_time_limit(2m)
  width = each(320, 561, 861, 1280)
  tab = open_on_screen(width, 600, full_shelf_save())
  open_shelf(tab)
  expect_to_fit_across(tab, ".bookcase, .bookcase button", width)
  expect not tab.overflows_horizontally(css(".bookcase"))
  tab.click("Back to the book")

  turn_pages(tab, 7)
  tab.click("Page 1")
  tab.click("Make the bat a wooden bat")
  expect_to_fit_across(tab, ".toolbar button, .running-head *, .objection button", width)
  tab.click("Tell it my way")
  expect not tab.overflows_horizontally(css(".bookcase"))
  tab.click(css(cover(1)))
  expect_to_fit_across(tab, "dialog, dialog button", width)
}

test "at 1280 by 800, every page fits with its cards, its retelling and a refusal" {
  set_time_limit(3m)
  tab = open_on_screen(1280, 800, full_shelf_save())
  for page in Page.all {
    // The book goes on to its ending, so that this page can be told again.
    cast = casts_for(page)[0]
    pages = Chapter.all.filter_map(it => if it == page.chapter { page } else { it.page_for(cast) })
    write_save(tab, saved_book(pages, cast, Int(page.chapter)))
    expect tab.count(css(".running-head button")) == 1
    expect (page, tab.bounding_box(css("main")).height <= 800.0) == (page, true)
  }

  write_save(tab, saved_text(:cocoa, Cast()))
  tab.click("Page 1")
  tab.click("Make the bat a wooden bat")
  expect tab.is_visible("Tell it my way") and tab.bounding_box(css("main")).height <= 800.0
}

test "a tap on a figure on a cover takes the book down, and switches nothing" {
  tab = open_on_screen(1280, 800, full_shelf_save())
  open_shelf(tab)
  (figure, whole) =
    (tab.bounding_box(css("{cover(3)} {actor(:jug)}")), tab.bounding_box(css(cover(3))))
  tab.point_at(
    css(cover(3)),
    figure.x + figure.width / 2.0 - whole.x,
    figure.y + figure.height / 2.0 - whole.y,
  )
  tab.pointer_down()
  tab.pointer_up()
  expect open_book(tab) == "Book 3" and meanings(tab)[1] == "a water jug"
}

test "books can be given away, taken down and made room for by keyboard" {
  set_time_limit(2m)
  tab = open_on_screen(320, 568, full_shelf_save())
  turn_pages(tab, 1)
  tab.press_in("New book", "enter")
  expect tab.is_focused(css(cover(12)))
  for key in ["tab", "enter", "escape"] { tab.press(key) }
  expect tab.is_focused(css(cover(11)))

  // The question starts on the answer that loses nothing.
  tab.press("enter")
  expect tab.is_focused("Keep it")
  for key in ["tab", "enter"] { tab.press(key) }
  expect open_book(tab) == "Book 14" and tab.is_focused("New book")

  for key in ["shift+tab", "enter"] { tab.press(key) }
  expect tab.is_focused(css(cover(13))) and tab.bounding_box(css(".bookcase h2")).y >= 0.0
  for key in ["tab", "enter", "tab", "enter"] { tab.press(key) }
  expect tab.count(css(cover(13))) == 0 and tab.is_focused(css(cover(12)))

  // If the book wasn't the first, the focus goes to the list.
  for key in ["tab", "tab", "tab", "enter", "tab", "enter"] { tab.press(key) }
  expect tab.count(css(cover(10))) == 0 and tab.is_focused(css(".bookcase ul"))
  for key in ["tab", "enter"] { tab.press(key) }
  expect open_book(tab) == "Book 12" and tab.is_focused("Shelf 9/12")
}

test "the notice of flips goes when another book is opened" {
  tab = open_tab("/")
  tab.resize(390, 664)
  shelve_books(tab, 1)
  tab.click(css(".spread {actor(:furry_bat)}"))
  expect tab.is_visible(css(".flip-notice"))
  take_down(tab, 1)
  expect not tab.is_visible(css(".flip-notice"))
}

test "“Tell it my way” shows its reasons, or else a notice of them" {
  set_time_limit(2m)
  (width, height) = each((320, 568), (320, 900), (390, 664), (844, 390), (1280, 800))
  tab = open_on_screen(width, height, saved_text(:cocoa, Cast()))
  tab.click(css(actor(:furry_bat)))
  retell(tab, "Tell it my way")
  reasons = tab.bounding_boxes(css(".domino:not(:first-child)"))
  expect reasons.size == 3
  expect tab.is_visible(css(".flip-notice")) or reasons.all(it => is_on_screen(it, width, height))
}
