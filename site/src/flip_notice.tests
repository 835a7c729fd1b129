// The notice that says which words flipped, while their reasons are off the screen.
import test_tabs { BoundingBox, BrowserTab, css, open_tab }
import ./helpers { tap_word }

with test_tabs

const notice = css(".flip-notice")
const reasons = css(".domino:not(:first-child)")

fn is_within(box: BoundingBox, width: Int, height: Int) -> Bool {
  box.x.round() >= 0.0
    and box.y.round() >= 0.0
    and (box.x + box.width).round() <= F64(width)
    and (box.y + box.height).round() <= F64(height)
}

test "on a phone, the screen says which words flipped, and one tap shows why" {
  tab = open_tab("/")
  tab.set_reduced_motion(true)
  tab.resize(390, 664)
  heading = tab.bounding_box(css("h1"))
  tap_word(tab, "bat", 1)
  expect tab.bounding_box(css("h1")) == heading
  expect tab.texts(notice) == ["The pitcher and the trunk flipped. Why?"]
  box = tab.bounding_box(notice)
  expect is_within(box, 390, 664)
  expect not tab.bounding_boxes(css(".word, .toolbar button")).any(it => it.overlaps(box))

  tab.click(notice)
  expect tab.bounding_boxes(reasons).all(it => is_within(it, 390, 664))
  expect not tab.is_visible(notice)
}
