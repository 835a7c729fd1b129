// At 1280 by 800, the book, the strip and the cards fit without scrolling, whatever the strip says.
import test_tabs { BrowserTab, css, open_tab }
import ./helpers { tap_word, turn_pages }

with test_tabs

fn open_on_laptop() -> BrowserTab {
  tab = open_tab("/")
  tab.set_reduced_motion(true)
  tab.resize(1280, 800)
  tab
}

fn expect_to_fit(tab: BrowserTab) {
  page = tab.bounding_box(css("body"))
  expect page.y == 0.0 and page.height <= 800.0
  expect not tab.overflows_horizontally(css("html, #news p"))

  // No part is cut off or lies over the next, and no words are squeezed out of their part.
  parts = tab.bounding_boxes(css(".spread, .domino, .objection, .member"))
  for at, part in parts {
    expect part.y + part.height <= 800.0 and not parts[..at].any(it => it.overlaps(part))
  }

  for words in tab.bounding_boxes(css(".sentence, .domino small, .why, .meaning")) {
    expect parts.any(it => it.y <= words.y and words.y + words.height <= it.y + it.height)
  }
}

test "the cards stay on the screen when six words change, and when all eight do" {
  (turns, word, changed) = each((3, "mouse", 6), (5, "ruler", 8))
  tab = open_on_laptop()
  turn_pages(tab, turns)
  tap_word(tab, word, 1)
  expect tab.count(css(".domino")) == changed
  expect_to_fit(tab)
}
