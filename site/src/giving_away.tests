// Tapping one spot never gives a book away. The child has to move to say yes.
import random
import test_tabs { BoundingBox, BrowserTab, css, wait }
import ./helpers {
  cover, full_shelf_save, is_on_screen, open_book, open_on_screen, open_shelf, shelved_numbers,
  turn_pages,
}

with test_tabs

test "six slow taps on a cover give nothing away, but moving to “Give it away” does" {
  set_time_limit(2m)
  tab = open_on_screen(390, 844, full_shelf_save())
  tab.set_reduced_motion(false)
  turn_pages(tab, 1)
  tab.click("New book")
  tab.hover(css(cover(9)))
  for _ in 0..6 {
    tab.pointer_down()
    tab.pointer_up()
    wait(700ms)
  }

  expect open_book(tab) == "Book 13" and tab.is_visible("Shelf 12/12")
  expect tab.is_visible("Give away Book 9?")
  tab.click("Give it away")
  expect open_book(tab) == "Book 14"
  expect shelved_numbers(tab) == [13, 12, 11, 10, 8, 7, 6, 5, 4, 3, 2, 1]
}

test "wherever a book is chosen to give away, the yes is in sight and a finger's width from there" {
  set_time_limit(3m)
  (width, height) =
    each((320, 568), (390, 844), (568, 320), (844, 390), (768, 1024), (1024, 768), (1280, 800))
  tab = open_on_screen(width, height, full_shelf_save())
  turn_pages(tab, 1)
  is_making_room = each(true, false)
  if is_making_room { tab.click("New book") } else { open_shelf(tab) }

  var rng = random.new(width)
  for at in 0..12 {
    control = css(".bookcase li:nth-child({at + 1}) [aria-label^='Give away']")
    finger = point_anywhere_on(tab, control, edit rng)
    tab.pointer_down()
    tab.pointer_up()
    yes = tab.bounding_box("Give it away")
    expect not yes.overlaps(finger) and is_on_screen(yes, width, height, slack: 0.0)
    tab.press("escape")
  }
}

// Scrolls the shelf by chance, and points at some spot on the control. Gives the box that a
// child's finger might stray over there.
fn point_anywhere_on(tab: BrowserTab, control: Str, edit rng: random.Rng) -> BoundingBox {
  tab.hover(control)
  tab.scroll_by(control, 0.0, F64(rng.below(600) - 300))
  loop {
    box = tab.bounding_box(control)
    (x, y) = (5.0 + rng.float() * (box.width - 10.0), 5.0 + rng.float() * (box.height - 10.0))
    spot = BoundingBox { x: box.x + x, y: box.y + y, width: 1.0, height: 1.0 }
    if spot.overlaps(tab.bounding_box(css(".bookcase .primary"))) { continue }

    tab.point_at(control, x, y)
    shown = tab.bounding_box(control)
    return BoundingBox { x: shown.x + x - 36.0, y: shown.y + y - 36.0, width: 72.0, height: 72.0 }
  }
}
