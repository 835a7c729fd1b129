// The notice that says which words flipped, while their reasons are off the screen.
import test_tabs { BrowserTab, becomes_true, css, open_tab, wait }
import ./helpers {
  Control, actor, flipped, is_on_screen, older_save, open_on_screen, retell, saved_text,
  shelve_books, start_again, take_down, tap_word, target_for, turn_pages, write_save,
}
import ./rules/cast { Cast }
import ./rules/words { Sense, Word }

with test_tabs

const notice = css(".flip-notice")
const reasons = css(".domino:not(:first-child)")

test "on a phone, the screen says which words flipped, and one tap shows why" {
  tab = open_on_screen(390, 664)
  heading = tab.bounding_box(css("h1"))
  tap_word(tab, "bat", 1)
  expect tab.bounding_box(css("h1")) == heading
  expect tab.texts(notice) == ["The pitcher and the trunk flipped. Why?"]
  box = tab.bounding_box(notice)
  expect is_on_screen(box, 390, 664)
  expect not tab.bounding_boxes(css(".word, .toolbar button")).any(it => it.overlaps(box))

  tab.click(notice)
  expect tab.bounding_boxes(reasons).all(it => is_on_screen(it, 390, 664))
  expect not tab.is_visible(notice)
}

test "where the reasons are in sight, no notice ever shows, even as they topple" {
  tab = open_tab("/")
  tab.resize(1280, each(800, 640))
  always(
    () => not tab.is_visible(notice),
    () => {
      tap_word(tab, "bat", 1)
      wait(2s)
    },
  )
  expect tab.count(reasons) == 2
}

// This is a phone on which the bat has just been switched.
fn open_with_notice() -> BrowserTab {
  tab = open_tab("/")
  tab.resize(390, 664)
  tap_word(tab, "bat", 1)
  expect tab.is_visible(notice)
  tab
}

test "the notice stays as long as the explanation does" {
  set_time_limit(2m)
  tab = open_with_notice()
  wait(15s)
  tab.click("New book")
  tab.click("Keep reading")
  expect tab.is_visible(notice)

  match each(0..5) {
    0 => tab.click("Undo")
    1 => tab.press_in("Next page", "enter")
    2 => start_again(tab)
    3 => write_save(tab, older_save)
    else => tab.press_in("Pin the bat", "enter")
  }

  expect tab.count(reasons) == 0 and not tab.is_visible(notice)
}

test "the notice of flips goes when another book is opened" {
  tab = open_tab("/")
  tab.resize(390, 664)
  shelve_books(tab, 1)
  tab.click(css(".spread {actor(:furry_bat)}"))
  expect tab.is_visible(notice)
  take_down(tab, 1)
  expect not tab.is_visible(notice)
}

test "the notice goes once the reasons have been in sight, and the next switch has its own" {
  set_time_limit(2m)
  tab = open_with_notice()
  match each(0..3) {
    0 => tab.scroll_by(css("h1"), 0.0, 400.0)
    1 => tab.resize(390, 1000)
    else => {
      tab.press_in(notice, "enter")
      expect tab.is_focused(css("#news"))
    }
  }

  expect becomes_true(2s, () => not tab.is_visible(notice))
  tab.resize(390, 664)
  tab.hover(css("h1"))
  expect not tab.is_visible(notice)

  tap_word(tab, "bat", 1)
  expect tab.texts(notice) == ["The pitcher flipped. Why?"]
}

test "on any screen, a switch shows either its reasons or a notice that's clear of the tap" {
  set_time_limit(3m)
  (width, height) = each((320, 568), (390, 664), (844, 390), (768, 950), (1280, 560), (1280, 800))
  control = each(Control.all)
  tab = open_on_screen(width, height)

  // The trunk flips nobody, and the mouse flips nearly everybody.
  for wanted in [Sense.elephant, :wooden_bat, :computer_mouse] {
    target = target_for(control, wanted)
    for is_at_top in [true, false] {
      write_save(tab, saved_text(:portrait, Cast()))
      scroll_to_edge(tab, target, is_at_top, height)

      heading = tab.bounding_box(css("h1"))
      tab.click(target)

      // The cards are under the reasons, so the browser may scroll to keep them where they were.
      if control != :card { expect tab.bounding_box(css("h1")) == heading }
      expect_reasons_or_notice(tab, target, width, height)
    }
  }
}

test "“Unpin and try again” has a notice too, if its reasons run off the screen" {
  tab = open_on_screen(390, 664, saved_text(:portrait, Cast()))
  tab.click("Pin the seal")
  tab.hover(css("h1"))
  tab.click(target_for(:word, :computer_mouse))
  tab.click("Unpin and try again")
  expect tab.is_visible(notice)
  expect_reasons_or_notice(tab, css(".domino:first-child"), 390, 664)
}

test "“Tell it my way” shows its reasons, or else a notice of them" {
  set_time_limit(2m)
  (width, height) = each((320, 568), (320, 900), (390, 664), (844, 390), (1280, 800))
  tab = open_on_screen(width, height, saved_text(:cocoa, Cast()))
  tab.click(css(actor(:furry_bat)))
  retell(tab, "Tell it my way")
  boxes = tab.bounding_boxes(reasons)
  expect boxes.size == 3
  expect tab.is_visible(notice) or boxes.all(it => is_on_screen(it, width, height))
}

test "“Try another ending” shows every word that changed, or else a notice that names them all" {
  set_time_limit(3m)
  (width, height) = each((320, 568), (390, 664), (844, 390), (768, 950), (1280, 560), (1280, 800))
  tab = open_on_screen(width, height)
  (save, named) = each(
    (saved_text(:cocoa, Cast()), "bat, the pitcher, the trunk and the crane"),
    (saved_text(:hiding, Cast().recast(:sports_fan).recast(:measuring_stick)), "trunk"),
  )

  for is_at_top in [true, false] {
    write_save(tab, save)
    scroll_to_edge(tab, "Try another ending", is_at_top, height)
    tab.click("Try another ending")
    tapped = tab.bounding_box("Tell it again")
    tab.click("Tell it again")
    expect tab.is_focused(css("#book-number"))
    if tab.bounding_boxes(css(".domino")).all(it => is_on_screen(it, width, height)) {
      expect not tab.is_visible(notice)
      continue
    }

    expect tab.texts(notice) == ["The {named} flipped. Why?"]
    box = tab.bounding_box(notice)
    expect is_on_screen(box, width, height) and not box.overlaps(tapped)
    expect not box.overlaps(tab.bounding_box("Next page"))
    tab.click(notice)
    expect tab.bounding_boxes(css(".domino")).all(it => is_on_screen(it, width, height))
    expect not tab.is_visible(notice)
  }
}

test "on a phone, the notice of another ending leaves Next to be pressed" {
  tab = open_tab("/")
  tab.resize(390, 664)
  turn_pages(tab, 7)
  retell(tab, "Try another ending")
  expect tab.is_visible(notice)
  expect not tab.bounding_box(notice).overlaps(tab.bounding_box("Next page"))
}

test "the notice of another ending stays until its first word has been in sight too" {
  tab = open_on_screen(320, 568, saved_text(:cocoa, Cast()))
  retell(tab, "Try another ending")
  expect tab.is_visible(notice)

  first = tab.bounding_box(css(".domino:first-child"))
  tab.scroll_by(css("#book-number"), 0.0, first.y + first.height / 2.0)
  wait(1s)
  expect tab.bounding_box(css(".domino:first-child")).y < 0.0
  expect tab.bounding_boxes(reasons).all(it => is_on_screen(it, 320, 568))
    and tab.is_visible(notice)

  tab.scroll_by(css(".domino:last-child"), 0.0, -first.height)
  expect becomes_true(2s, () => not tab.is_visible(notice))
}

// It stops just short of the edge, so that the test's own click has no need to scroll.
fn scroll_to_edge(tab: BrowserTab, target: Str, is_top: Bool, height: Int) {
  tab.hover(target)
  box = tab.bounding_box(target)
  distance = if is_top { box.y - 4.0 } else { box.y + box.height + 4.0 - F64(height) }
  tab.scroll_by(target, 0.0, distance)
}

fn expect_reasons_or_notice(tab: BrowserTab, tapped: Str, width: Int, height: Int) {
  words = flipped(tab)
  if words.is_empty() or tab.bounding_boxes(reasons).all(it => is_on_screen(it, width, height)) {
    expect not tab.is_visible(notice)
    return
  }

  named = Word.all.filter(word => tab.has_text(notice, word.name)).map(word => copy word.name)
  expect named.sorted() == words.sorted()
  box = tab.bounding_box(notice)
  expect is_on_screen(box, width, height) and not box.overlaps(tab.bounding_box(tapped))

  // If there are more reasons than the screen holds, they fill it.
  tab.click(notice)
  all = tab.bounding_box(css("#news"))
  expect is_on_screen(all, width, height)
    or (all.y.round() <= 0.0 and (all.y + all.height).round() >= F64(height))
  expect not tab.is_visible(notice)
}
