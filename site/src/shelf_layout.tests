// How the shelf and the retellings look and work on a real screen, and by keyboard.
import test_tabs { BrowserTab, css }
import ./helpers {
  actor, cover, full_shelf_save, meanings, open_book, open_on_screen, open_shelf, turn_pages,
}
import ./rules/story { Page }

with test_tabs

fn expect_to_fit_across(tab: BrowserTab, selector: Str, width: Int) {
  boxes = tab.bounding_boxes(css(selector))
  expect not boxes.is_empty() and not tab.overflows_horizontally(css("html"))
  expect boxes.all(box => box.x >= 0.0 and box.x + box.width <= F64(width))
}

test "neither the shelf, its questions nor the retellings scroll sideways" {
  set_time_limit(2m)
  width = each(320, 561, 861, 1280)
  tab = open_on_screen(width, 600, full_shelf_save())
  open_shelf(tab)
  expect_to_fit_across(tab, ".bookcase, .bookcase button", width)
  expect not tab.overflows_horizontally(css(".bookcase"))
  tab.click("Back to the book")

  turn_pages(tab, 7)
  tab.click("Page 1")
  tab.click("Make the bat a wooden bat")
  expect_to_fit_across(tab, ".toolbar button, .running-head *, .objection button", width)
  tab.click("Tell it my way")
  expect not tab.overflows_horizontally(css(".bookcase"))
  tab.click(css(cover(1)))
  expect_to_fit_across(tab, "dialog, dialog button", width)
}

test "a tap on a figure on a cover takes the book down, and switches nothing" {
  tab = open_on_screen(1280, 800, full_shelf_save())
  open_shelf(tab)
  (figure, whole) =
    (tab.bounding_box(css("{cover(3)} {actor(:jug)}")), tab.bounding_box(css(cover(3))))
  tab.point_at(
    css(cover(3)),
    figure.x + figure.width / 2.0 - whole.x,
    figure.y + figure.height / 2.0 - whole.y,
  )
  tab.pointer_down()
  tab.pointer_up()
  expect open_book(tab) == "Book 3" and meanings(tab)[1] == "a water jug"
}

test "books can be given away, taken down and made room for by keyboard" {
  set_time_limit(2m)
  tab = open_on_screen(320, 568, full_shelf_save())
  turn_pages(tab, 1)
  tab.press_in("New book", "enter")
  expect tab.is_focused(css(cover(12)))
  for key in ["tab", "enter", "escape"] { tab.press(key) }
  expect tab.is_focused(css(cover(11)))

  // The question starts on the answer that loses nothing.
  tab.press("enter")
  expect tab.is_focused("Keep it")
  for key in ["tab", "enter"] { tab.press(key) }
  expect open_book(tab) == "Book 14" and tab.is_focused("New book")

  for key in ["shift+tab", "enter"] { tab.press(key) }
  expect tab.is_focused(css(cover(13))) and tab.bounding_box(css(".bookcase h2")).y >= 0.0
  for key in ["tab", "enter", "tab", "enter"] { tab.press(key) }
  expect tab.count(css(cover(13))) == 0 and tab.is_focused(css(cover(12)))

  // If the book wasn't the first, the focus goes to the list.
  for key in ["tab", "tab", "tab", "enter", "tab", "enter"] { tab.press(key) }
  expect tab.count(css(cover(10))) == 0 and tab.is_focused(css(".bookcase ul"))
  for key in ["tab", "enter"] { tab.press(key) }
  expect open_book(tab) == "Book 12" and tab.is_focused("Shelf 9/12")
}
