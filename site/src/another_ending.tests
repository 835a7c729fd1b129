// "Try another ending" changes the copy's cast, so that Next prints another ending.
import test_tabs { BrowserTab, css, open_tab }
import ./helpers {
  FullSight, in_album, meanings, open_book, page_count, pinned, printed, read_save, retell,
  saved_text, shelve_books, shelved_numbers, start_again, take_down, tap_cover, title, turn_pages,
  write_save,
}
import ./rules/cast { Cast }
import ./views/flip_notice { Sight }

with test_tabs, Sight = FullSight {}

const first_meanings: List<Text> = [
  "a furry bat", "a water jug", "a treasure chest", "a wax seal", "a long-legged bird",
  "a squeaky mouse", "an electric fan", "a queen",
]

const hint = "Everyone’s here! Your cast decides how the story ends."

fn open_at_cocoa() -> BrowserTab {
  tab = open_tab("/")
  turn_pages(tab, 7)
  expect title(tab) == "Cocoa by Moonlight"
  tab
}

// Tries another ending. Just these words change, and the strip and the cards say so.
fn expect_changes(tab: BrowserTab, changes: [(Str, Str)]) {
  before = meanings(tab)
  retell(tab, "Try another ending")
  expect title(tab) == "Say Cheese!" and page_count(tab) == 7 and tab.is_disabled("Undo")
  expect meanings(tab).filter(it => not before.has(it)) == changes.map(it => copy it.1)
  expect tab.texts(css(".domino p"))
    == changes.map(((word, meaning)) => "The {word} is {meaning} for a different ending")
  expect tab.texts(css(".member.changed b")) == changes.map(it => copy it.0)
}

fn expect_ending(tab: BrowserTab, ending: Str, found: Int) {
  turn_pages(tab, 1)
  expect title(tab) == ending and tab.is_visible("Endings {found}/5")
}

fn first_seven_pages(tab: BrowserTab) -> List<Text> {
  var sentences = List<Text>()
  for number in 1..=7 {
    tab.click("Page {number}")
    sentences.append(printed(tab))
  }

  sentences
}

test "four words change for another ending, and the first book comes down as it was" {
  tab = open_at_cocoa()
  cocoa = in_album(tab, :cocoa)
  expect_changes(tab, [
    ("bat", "a wooden bat"),
    ("pitcher", "a baseball player"),
    ("trunk", "an elephant’s trunk"),
    ("crane", "a building crane"),
  ])
  expect open_book(tab) == "Book 2" and tab.is_visible("Endings 1/5")
  expect in_album(tab, :cocoa) == cocoa
  expect_ending(tab, "The Bun in the Sky", 2)

  kept = first_seven_pages(tab)
  take_down(tab, 1)
  expect title(tab) == "Cocoa by Moonlight" and meanings(tab) == first_meanings
  expect first_seven_pages(tab) == kept
}

test "an ending that’s already in the album will do" {
  tab = open_at_cocoa()
  retell(tab, "Try another ending")
  expect_ending(tab, "The Bun in the Sky", 2)
  expect_changes(tab, [("bat", "a furry bat"), ("pitcher", "a water jug")])
  expect open_book(tab) == "Book 3"
  expect_ending(tab, "Cocoa by Moonlight", 2)
}

test "only one word changes, if that’s enough" {
  tab = open_tab("/")
  turn_pages(tab, 4)
  tab.click("Make the fan a sports fan")
  turn_pages(tab, 1)
  tab.click("Make the ruler a measuring stick")
  tab.click("Make the trunk a tree trunk")
  turn_pages(tab, 1)
  expect_ending(tab, "Ready or Not", 1)
  expect_changes(tab, [("trunk", "an elephant’s trunk")])
  expect_ending(tab, "The Lemonade Fountain", 2)
}

test "a tie goes to the meaning that comes earlier on its card" {
  tab = open_tab("/")
  turn_pages(tab, 1)
  tab.click("Make the bat a wooden bat")
  turn_pages(tab, 5)
  expect_ending(tab, "The Bun in the Sky", 1)
  expect_changes(tab, [
    ("bat", "a furry bat"),
    ("pitcher", "a water jug"),
    ("crane", "a building crane"),
    ("fan", "a sports fan"),
    ("ruler", "a measuring stick"),
  ])
  expect_ending(tab, "The Lemonade Fountain", 2)
}

test "no word changes if the cast already leads away from the ending that was printed" {
  tab = open_tab("/")
  tab.click("Make the bat a wooden bat")
  turn_pages(tab, 6)
  tab.click("Make the bat a furry bat")
  expect_ending(tab, "The Lemonade Fountain", 1)
  tab.click("Make the bat a wooden bat")
  expect_changes(tab, [])
  expect tab.texts(css("#news")) == [hint]
  expect_ending(tab, "The Bun in the Sky", 2)
}

test "saying no changes nothing, and “Tell it again from here” on page 7 changes no word" {
  tab = open_at_cocoa()
  (screen, saved) = (tab.screen(), read_save(tab))
  tab.click("Try another ending")
  expect tab.has_text(css("dialog"), "Book 1 will go on the shelf, just as it is.")
  expect tab.has_text(css("dialog"), "some words may change")
  tab.click("Keep reading")
  expect tab.screen() == screen and read_save(tab) == saved

  tab.click("Page 7")
  tab.click("Tell it again from here")
  expect not tab.has_text(css("dialog"), "may change")
  tab.click("Tell it again")
  expect open_book(tab) == "Book 2" and meanings(tab) == first_meanings
  expect tab.texts(css("#news")) == [hint]
  expect_ending(tab, "Cocoa by Moonlight", 1)
}

test "the child can switch back to the old ending" {
  tab = open_at_cocoa()
  retell(tab, "Try another ending")
  tab.click("Make the bat a furry bat")
  expect tab.texts(css(".domino b")) == ["The bat is a furry bat", "The pitcher is a water jug"]
  expect_ending(tab, "Cocoa by Moonlight", 1)
}

test "one pin doesn't make a copy that prints the same ending" {
  tab = open_at_cocoa()
  tab.click("Pin the bat")
  saved = read_save(tab)
  tab.click("Try another ending")
  expect tab.count(css("dialog")) == 0 and read_save(tab) == saved
  expect title(tab) == "Cocoa by Moonlight" and tab.is_visible("Shelf 0/12")
  expect tab.has_text(css("#news"), "No other ending can be had")
  expect tab.has_text(css("#news"), "The pin on the bat is in the way.")

  tab.click("Undo")
  expect pinned(tab).is_empty()
  retell(tab, "Try another ending")
  expect open_book(tab) == "Book 2"
  expect_ending(tab, "The Bun in the Sky", 2)
}

// Presses the button, which asks nothing, changes nothing, and blames just these pins.
fn expect_refusal(tab: BrowserTab, blame: Str) {
  saved = read_save(tab)
  tab.click("Try another ending")
  expect tab.count(css("dialog, #news button")) == 0 and read_save(tab) == saved
  expect tab.texts(css("#news")) == ["No other ending can be had! {blame}, and try again."]
}

test "a refusal names just the pins that are in the way, and the others stay in the copy" {
  tab = open_at_cocoa()
  for word in ["bat", "seal", "pitcher"] { tab.click("Pin the {word}") }
  expect_refusal(
    tab,
    "The pins on the bat and the pitcher are in the way. Pull them out on their cards",
  )
  tab.click("Pin the bat")
  expect_refusal(tab, "The pin on the pitcher is in the way. Pull it out on its card")
  tab.click("Pin the pitcher")
  expect_changes(tab, [
    ("bat", "a wooden bat"),
    ("pitcher", "a baseball player"),
    ("trunk", "an elephant’s trunk"),
    ("crane", "a building crane"),
  ])
  expect open_book(tab) == "Book 2" and tab.is_visible("seal: a wax seal, pinned")
}

test "where pulling out either of two pins would do, the newer is named" {
  (older, newer) = each(("bat", "ruler"), ("ruler", "bat"))
  tab = open_tab("/")
  write_save(tab, saved_text(:cocoa, Cast().recast(:computer_mouse)))
  for word in [older, newer] { tab.click("Pin the {word}") }
  expect_refusal(tab, "The pin on the {newer} is in the way. Pull it out on its card")
}

test "a refusal names the pins from the oldest, and Undo gives a pin its place back" {
  tab = open_at_cocoa()
  for word in ["ruler", "fan", "mouse", "crane", "seal", "trunk", "pitcher", "bat"] {
    tab.click("Pin the {word}")
  }

  rest = "are in the way. Pull them out on their cards"
  expect_refusal(tab, "The pins on the crane and the trunk and the pitcher and the bat {rest}")

  for button in ["Pin the crane", "Undo"] { tab.click(button) }
  expect_refusal(tab, "The pins on the crane and the trunk and the pitcher and the bat {rest}")

  for _ in 0..2 { tab.click("Pin the crane") }
  expect_refusal(tab, "The pins on the trunk and the pitcher and the bat and the crane {rest}")
}

test "a refusal goes when the page is turned, and comes again in a copy that has the same pin" {
  tab = open_at_cocoa()
  tab.click("Pin the bat")
  expect_refusal(tab, "The pin on the bat is in the way. Pull it out on its card")
  tab.click("Previous page")
  expect tab.texts(css("#news")) == [hint]

  retell(tab, "Tell it again from here")
  expect_ending(tab, "Cocoa by Moonlight", 1)
  expect open_book(tab) == "Book 2" and tab.is_visible("Shelf 1/12")
  expect_refusal(tab, "The pin on the bat is in the way. Pull it out on its card")
}

test "on a full shelf, a refusal asks for no book" {
  set_time_limit(2m)
  tab = open_at_cocoa()
  tab.click("Pin the bat")
  start_again(tab)
  shelve_books(tab, 11)
  turn_pages(tab, 1)
  take_down(tab, 1)
  expect_refusal(tab, "The pin on the bat is in the way. Pull it out on its card")
  expect shelved_numbers(tab) == [13, 12, 11, 10, 9, 8, 7, 6, 5, 4, 3, 2]
}

test "on a full shelf, the question still says that some words may change" {
  set_time_limit(2m)
  tab = open_tab("/")
  shelve_books(tab, 12)
  turn_pages(tab, 7)
  ending = title(tab)
  tab.click("Try another ending")
  tap_cover(tab, 2)
  expect tab.has_text(css("dialog:not(.bookcase)"), "some words may change")
  tab.click("Give it away")
  expect shelved_numbers(tab) == [13, 12, 11, 10, 9, 8, 7, 6, 5, 4, 3, 1]
  turn_pages(tab, 1)
  expect tab.is_visible("The End") and title(tab) != ending
}
