// The warning that something is unsaved stays in sight, and hides nothing.
import test_tabs { BrowserTab, css, wait }
import ./helpers {
  cover, full_shelf_save, open_album, open_on_screen, open_shelf, saved_text, tap_word, turn_pages,
}
import ./rules/cast { Cast }

with test_tabs

const warning = css("#save-warning")

fn expect_below_warning(tab: BrowserTab, selector: Str) {
  bar = tab.bounding_box(warning)
  expect bar.y == 0.0 and not tab.overflows_horizontally(warning)
  expect tab.bounding_boxes(css(selector)).all(box => box.y.round() >= bar.height)
}

test "on any screen, the page and its dialogs keep below the warning" {
  set_time_limit(2m)
  (width, height) = each((320, 568), (375, 667), (844, 390), (768, 1024), (1280, 800))
  tab = open_on_screen(width, height, full_shelf_save())
  tab.set_storage_full(true)
  turn_pages(tab, 1)
  tab.scroll_by(css("article"), 0.0, -2000.0)
  expect_below_warning(tab, "button, .sentence")

  for show in 0..2 {
    if show == 0 { open_album(tab) } else { open_shelf(tab) }
    expect_below_warning(tab, "dialog")
    tab.press("escape")
  }

  tab.click("New book")
  for number in [12, 1] {
    tab.click(css(cover(number)))
    expect_below_warning(tab, "dialog")
    tab.press("escape")
  }
}

test "on a page that's scrolled, the warning covers nothing that was in sight, or is scrolled to" {
  tab = open_on_screen(375, 480, saved_text(:cocoa, Cast()))
  tab.set_storage_full(true)
  tab.scroll_by(css("h1"), 0.0, tab.bounding_box(css("article")).y - 2.0)
  tab.click("Previous page")
  expect tab.bounding_box(css("h1")).y < 0.0
  expect_below_warning(tab, "article")

  tab.hover("Pin the ruler")
  tab.click("Make the bat a wooden bat")
  expect_below_warning(tab, ".objection")
  tab.hover("Pin the ruler")
  tab.click("Show me")
  expect_below_warning(tab, ".obstacle")
}

test "the notice of flips keeps below the warning, and reasons under the warning aren't in sight" {
  tab = open_on_screen(390, 664, saved_text(:rafters, Cast()))
  tab.set_storage_full(true)
  tap_word(tab, "pitcher", 3)
  expect_below_warning(tab, ".flip-notice.high")

  reason = css(".domino:nth-child(2)")
  tab.resize(390, 400)
  tab.scroll_by(css("article"), 0.0, tab.bounding_box(reason).y - 10.0)
  wait(1s)
  expect 0.0 < tab.bounding_box(reason).y < 20.0 and tab.is_visible(css(".flip-notice"))
}
