// The page warns for as long as anything is unsaved.
import random
import test_tabs { BrowserTab, css, open_tab }
import ./helpers {
  FullSight, meanings, open_book, open_shelf, page_count, pinned, retell, start_again, title,
  turn_pages,
}
import ./rules/words { Word }
import ./views/flip_notice { Sight }

with test_tabs, Sight = FullSight {}

const warning = css("[role=alert]", showing: "be saved")

fn try_to_dismiss(tab: BrowserTab) {
  button = css("[role=alert] button")
  if tab.is_visible(button) { tab.click(button) }
  tab.press("escape")
}

test "the warning stays through two books, and goes once a save works" {
  tab = open_tab("/")
  turn_pages(tab, 1)
  expect not tab.is_visible(warning)
  tab.set_storage_full(true)
  for step in 0..8 {
    if step == 6 { retell(tab, "Try another ending") } else { turn_pages(tab, 1) }
    try_to_dismiss(tab)
    expect tab.is_visible(warning)
  }

  tab.set_storage_full(false)
  expect tab.is_visible(warning)
  tab.click("Previous page")
  expect not tab.is_visible(warning)
  tab.reload()
  expect open_book(tab) == "Book 2" and title(tab) == "Say Cheese!"
  expect tab.is_visible("Endings 2/5") and tab.is_visible("Shelf 1/12")
}

test "whatever is done, the page warns if a reload would lose anything, until a move is saved" {
  set_time_limit(2m)
  var rng = random.new(each(0..4))

  // The second tab only ever shows what has been saved.
  (tab, witness) = (open_tab("/"), open_tab("/"))
  var is_full = false
  for _ in 0..80 {
    if rng.below(5) == 0 { is_full = not is_full }
    tab.set_storage_full(is_full)
    before = books_in(tab)
    take_a_step(tab, edit rng)
    try_to_dismiss(tab)
    after = books_in(tab)
    if after != books_in(witness) { expect tab.is_visible(warning) }
    if after != before and not is_full { expect not tab.is_visible(warning) }
  }
}

fn books_in(tab: BrowserTab) -> List<Text> {
  tab.texts(css(".toolbar > button"))
    + [open_book(tab), title(tab), "{page_count(tab)} pages"]
    + meanings(tab)
    + pinned(tab)
}

// Some of these change nothing, as a refused switch doesn't, and so have nothing new to save.
fn take_a_step(tab: BrowserTab, edit rng: random.Rng) {
  word = Word.all[rng.below(meanings(tab).size)]
  senses = word.senses()
  match rng.below(12) {
    0..=2 => press_if_offered(tab, "Next page")
    3 => tab.click("Page {1 + rng.below(page_count(tab))}")
    4..=6 => tab.click("Make the {word.name} {senses[rng.below(senses.size)].label}")
    7 | 8 => tab.click("Pin the {word.name}")
    9 => press_if_offered(tab, "Undo")
    10 => start_again(tab)
    else => {
      if tab.is_visible("Shelf 0/12") { return }
      open_shelf(tab)
      tab.click(css(".bookcase li:first-child .book-number"))
    }
  }
}

fn press_if_offered(tab: BrowserTab, button: Str) {
  if tab.is_enabled(button) { tab.click(button) }
}
