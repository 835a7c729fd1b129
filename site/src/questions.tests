import test_tabs { BrowserTab, css, open_tab }
import ./helpers { FullSight, open_on_screen, open_shelf, shelve_books, turn_pages }
import ./views/flip_notice { Sight }

with test_tabs, Sight = FullSight {}

fn expect_question(tab: BrowserTab, button: Str, question: Str) {
  tab.click(button)
  expect tab.is_visible(question)
  tab.click("Keep reading")
}

test "each way to begin a book has its own question" {
  tab = open_tab("/")
  expect_question(tab, "New book", "Start a new book?")

  turn_pages(tab, 2)
  tab.click("Page 2")
  expect_question(tab, "Tell it again from here", "Tell it again from page 2, in a new book?")

  tab.click("Make the crane a paper crane")
  expect_question(tab, "Tell it my way", "Tell it with a paper crane, in a new book?")

  turn_pages(tab, 6)
  expect_question(tab, "Try another ending", "Try another ending, in a new book?")
}

// How far the middle of the question is from the middle of the screen, in pixels.
fn distance_from_center(tab: BrowserTab, width: Int, height: Int) -> F64 {
  box = tab.bounding_box(css(".question dialog"))
  across = box.x + (box.width - F64(width)) / 2.0
  down = box.y + (box.height - F64(height)) / 2.0
  max(across.abs(), down.abs())
}

test "a question about giving a book away is off center, and the next question isn't" {
  tab = open_on_screen(1280, 800)
  open_shelf(tab)
  expect tab.is_visible(
    "Nothing here yet! Read a page or two, and “New book” will put your story on the shelf."
  )
  tab.click("Back to the book")
  shelve_books(tab, 1)

  open_shelf(tab)
  tab.click("Give away Book 1")
  expect tab.is_visible("“Hide and Seal” will be gone for good.")
  expect distance_from_center(tab, 1280, 800) > 50.0

  for button in ["Keep it", "Back to the book", "New book"] { tab.click(button) }
  expect distance_from_center(tab, 1280, 800) < 1.0
}
