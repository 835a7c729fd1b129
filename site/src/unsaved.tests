// The page warns for as long as anything is unsaved.
import test_tabs { BrowserTab, css, open_tab }
import ./helpers { FullSight, open_book, retell, title, turn_pages }
import ./views/flip_notice { Sight }

with test_tabs, Sight = FullSight {}

const warning = css("[role=alert]", showing: "be saved")

fn try_to_dismiss(tab: BrowserTab) {
  button = css("[role=alert] button")
  if tab.is_visible(button) { tab.click(button) }
  tab.press("escape")
}

test "the warning stays through two books, and goes once a save works" {
  tab = open_tab("/")
  turn_pages(tab, 1)
  expect not tab.is_visible(warning)
  tab.set_storage_full(true)
  for step in 0..8 {
    if step == 6 { retell(tab, "Try another ending") } else { turn_pages(tab, 1) }
    try_to_dismiss(tab)
    expect tab.is_visible(warning)
  }

  tab.set_storage_full(false)
  expect tab.is_visible(warning)
  tab.click("Previous page")
  expect not tab.is_visible(warning)
  tab.reload()
  expect open_book(tab) == "Book 2" and title(tab) == "Say Cheese!"
  expect tab.is_visible("Endings 2/5") and tab.is_visible("Shelf 1/12")
}
