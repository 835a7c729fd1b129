// At 1280 by 800, the book, the strip and the cards fit without scrolling, whatever the strip says.
import json
import test_tabs { BrowserTab, css }
import ./helpers {
  casts_for, full_shelf_save, open_on_screen, retell, saved_book, saved_text, tap_word, turn_pages,
  write_save,
}
import ./rules/book { can_begin }
import ./rules/bookmark { Bookmark }
import ./rules/cast { Cast }
import ./rules/moves { News }
import ./rules/story { Chapter, Page, pages_before_ending }
import ./rules/words { Sense, Word }

with test_tabs

fn expect_to_fit(tab: BrowserTab) {
  page = tab.bounding_box(css("body"))
  expect page.y == 0.0 and page.height <= 800.0
  expect not tab.overflows_horizontally(css("html, #news p"))

  // No part is cut off or lies over the next, and no words are squeezed out of their part.
  parts = tab.bounding_boxes(css(".spread, .domino, .objection, .member"))
  for at, part in parts {
    expect part.y + part.height <= 800.0 and not parts[..at].any(it => it.overlaps(part))
  }

  for words in tab.bounding_boxes(css(".sentence, .domino small, .why, .meaning")) {
    expect parts.any(it => it.y <= words.y and words.y + words.height <= it.y + it.height)
  }
}

test "at 1280 by 800, every page fits with its cards, its retelling and a refusal" {
  set_time_limit(3m)
  tab = open_on_screen(1280, 800, full_shelf_save())
  for page in Page.all {
    // The book goes on to its ending, so that this page can be told again.
    cast = casts_for(page)[0]
    pages = Chapter.all.filter_map(it => if it == page.chapter { page } else { it.page_for(cast) })
    write_save(tab, saved_book(pages, cast, Int(page.chapter)))
    expect tab.count(css(".running-head button")) == 1
    expect (page, tab.bounding_box(css("main")).height <= 800.0) == (page, true)
  }

  write_save(tab, saved_text(:cocoa, Cast()))
  tab.click("Page 1")
  tab.click("Make the bat a wooden bat")
  expect tab.is_visible("Tell it my way") and tab.bounding_box(css("main")).height <= 800.0
}

test "the cards stay on the screen when six words change, and when all eight do" {
  (turns, word, changed) = each((3, "mouse", 6), (5, "ruler", 8))
  tab = open_on_screen(1280, 800)
  turn_pages(tab, turns)
  tap_word(tab, word, 1)
  expect tab.count(css(".domino")) == changed
  expect_to_fit(tab)
}

// A switch that's asked of a saved book, and how many letters the strip takes to explain it.
data Trial { bookmark: Bookmark, wanted: Sense, letters: Int }

// Of the books that are open at this page, gives the wordiest refusal, and the wordiest switch of
// each size that nearly fills a row or more.
fn wordiest_trials(page: Page) -> List<Trial> {
  var by_size = Map<Int, Trial>()
  for at, cast in Cast().variations(Word.all).filter(it => can_begin(it) and page.suits(it)) {
    pages = Chapter.all.filter_map(it => if it == page.chapter { page } else { it.page_for(cast) })
    kept = if page.is_ending() { pages.size } else { pages_before_ending }
    var bookmark = json.decode<Bookmark>(saved_book(pages[..kept], cast, Int(page.chapter)))
    if at % 3 == 0 {
      for word in Word.all { _ = bookmark.make(:toggle_pin(word)) }
    }

    for wanted in Sense.all.filter(sense => not cast.has(sense)) {
      var after = copy bookmark
      (size, letters) = measure(after.make(:choose(wanted, [])).news)
      if size is 0 | 4..=8 and letters > (by_size.get(size)?.letters else 0) {
        by_size[size] = Trial { bookmark, wanted, letters }
      }
    }
  }

  by_size.values()
}

// How many words changed, and about how many letters say why.
fn measure(news: News) -> (Int, Int) {
  match news {
    :switched(_, flips) =>
      (flips.size + 1, flips.sum(flip => flip.sense.label.size + flip.need.clause().size))
    :refused(refusal) => {
      needs = refusal.sentence.needs.sum(need => need.clause().size)
      (0, refusal.sentence.text.size + needs + 15 * refusal.pins.size)
    }
    else => panic("a switch is made or refused")
  }
}

// Opens a saved book, after which the next move may find no room, and so raise the warning.
fn open_saved(tab: BrowserTab, bookmark: Bookmark, is_full: Bool) {
  tab.set_storage_full(false)
  write_save(tab, json.encode(bookmark))
  if is_full { tab.reload() }
  tab.set_storage_full(is_full)
}

test "every page fits with its wordiest switches and refusal, with or without the warning" {
  set_time_limit(3m)
  trials = wordiest_trials(each(Page.all))
  tab = open_on_screen(1280, 800)
  for is_full in [false, true] {
    for trial in trials {
      open_saved(tab, trial.bookmark, is_full)
      tab.click("Make the {trial.wanted.word.name} {trial.wanted.label}")
      expect tab.count(css(".domino, .objection")) > 0
      expect_to_fit(tab)
    }
  }
}

test "another ending fits with the most words that it changes, and so does its refusal" {
  set_time_limit(2m)
  finished = Cast().variations(Word.all).filter(can_begin).map(cast => {
    pages = Chapter.all.filter_map(it => it.page_for(cast))
    json.decode<Bookmark>(saved_book(pages, cast, pages.size - 1))
  })

  furthest = finished.max_by(was => {
    var after = copy was
    _ = after.rearrange(:begin(1, :another_ending, none))
    after.book.cast.distance(was.book.cast)
  }) else panic("some cast begins a book")

  tab = open_on_screen(1280, 800)
  open_saved(tab, furthest, each(false, true))
  retell(tab, "Try another ending")
  expect tab.count(css(".domino")) >= 6
  expect_to_fit(tab)

  turn_pages(tab, 1)
  for word in Word.all { tab.click("Pin the {word.name}") }
  tab.click("Try another ending")
  expect tab.has_text(css("#news"), "No other ending")
  expect_to_fit(tab)
}
