import json
import test_tabs { BoundingBox, BrowserTab, TabStorageArea, css, open_tab }
import ./rules/book { can_begin }
import ./rules/cast { Cast }
import ./rules/fixtures { with_shelved }
import ./rules/story { Chapter, Page }
import ./rules/words { Ability, Sense, Word }
import ./views/flip_notice { Sight }

// A screen that has room for everything, so that a test can make switches without Chromium.
pub data FullSight {}

pub FullSight is Sight {
  fn has_reasons(self) -> Bool { true }
}

// Where the page keeps its save, and any spoiled text that it sets aside.
const save_area = TabStorageArea.unsent

pub fn stored(tab: BrowserTab, key: Str) -> Text? { tab.stored(save_area, key) }

pub fn read_save(tab: BrowserTab) -> Text {
  stored(tab, "bookmark") else panic("nothing was saved")
}

// The page takes this for another tab's save.
pub fn write_save(tab: BrowserTab, text: Str, is_heard: Bool = true) {
  tab.store(save_area, "bookmark", text, is_heard: is_heard)
}

// Opens the page on a screen of this size, where things stand still to be measured.
pub fn open_on_screen(width: Int, height: Int, save: Str? = none) -> BrowserTab {
  tab = open_tab("/")
  tab.set_reduced_motion(true)
  tab.resize(width, height)
  if save is some(text) { write_save(tab, text) }
  tab
}

// A browser scrolls by whole pixels, so what it scrolls to may stick out by less than half of one.
pub fn is_on_screen(box: BoundingBox, width: Int, height: Int, slack: F64 = 0.49) -> Bool {
  box.x >= -slack
    and box.y >= -slack
    and box.x + box.width <= F64(width) + slack
    and box.y + box.height <= F64(height) + slack
}

// Taps a word in one of the open page's sentences, which are counted from 1.
pub fn tap_word(tab: BrowserTab, word: Str, sentence: Int) {
  tab.click(css(".sentence:nth-of-type({sentence}) .word.of-{word}"))
}

pub fn turn_pages(tab: BrowserTab, count: Int) {
  for _ in 0..count { tab.click("Next page") }
}

pub fn title(tab: BrowserTab) -> Text { tab.texts(css("article h2")).join("") }

pub fn printed(tab: BrowserTab) -> List<Text> { tab.texts(css(".sentence")) }

pub fn met_by(page: Page) -> List<Word> { Word.all[..min(3 + Int(page.chapter), Word.all.size)] }

// Every cast that could be reading the page, as far as the words that have been met go.
pub fn casts_for(page: Page) -> List<Cast> {
  Cast().variations(met_by(page)).filter(cast => can_begin(cast) and page.suits(cast))
}

// A saved book that's open at the page. That needn't be the one that this cast would print, since
// it may have been switched since.
pub fn saved_text(page: Page, cast: Cast) -> Text {
  at = Int(page.chapter)
  pages = Chapter.all[..at].filter_map(chapter => chapter.page_for(cast)) + [page]
  saved_book(pages, cast, at)
}

pub fn saved_book(pages: [Page], cast: Cast, at: Int) -> Text {
  names = pages.map(it => copy it.name)
  json.fill(`{"book":{"pages":?,"cast":?,"pins":[]},"open_at":?}`, names, cast, at)
}

// Books 1 to 12 are on the shelf, and Book 13 is open at its first page.
pub fn full_shelf_save() -> Text { json.encode(with_shelved(12)) }

pub fn actor(sense: Sense) -> Text { ".actor[data-sense={sense.name}]" }

// The three places where a switch can be asked for.
pub type Control = figure | word | card

// What to tap to ask for a sense. A figure or a word asks for it only if it's the next one round.
pub fn target_for(control: Control, wanted: Sense) -> Text {
  match control {
    :figure => css(wanted.word.senses().map(actor).join(", "))
    :word => css(".word.of-{wanted.word.name}")
    :card => "Make the {wanted.word.name} {wanted.label}"
  }
}

// The senses that are in the picture.
pub fn drawn(tab: BrowserTab) -> List<Sense> {
  Sense.all.filter(sense => tab.count(css(actor(sense))) > 0)
}

// The senses that the picture shows doing something.
pub fn doing(tab: BrowserTab, ability: Ability) -> List<Sense> {
  Sense.all.filter(sense => tab.count(css("{actor(sense)}[data-doing={ability.name}]")) > 0)
}

pub fn meanings(tab: BrowserTab) -> List<Text> { tab.texts(css(".meaning")) }

// The words that followed the last switch, in the order that the strip has them.
pub fn flipped(tab: BrowserTab) -> List<Text> {
  tab.texts(css(".domino:not(:first-child) b")).map(it => copy it.words().list()[1])
}

// A color that's in just this sense's drawing, by which a test can tell what was really drawn.
table telltale(sense: Sense) -> Str {
  :furry_bat       => "#a58bd6"
  :wooden_bat      => "#e8b06a"
  :jug             => "#5aa7e8"
  :ballplayer      => "#eef1f7"
  :chest           => "#b06f3a"
  :elephant        => "#aab6d4"
  :tree            => "#a06a3e"
  :wax_seal        => "#d9363e"
  :sea_seal        => "#8fb4c8"
  :bird_crane      => "#e6ecf5"
  :tower_crane     => "#ffc531"
  :paper_crane     => "#4fc7b8"
  :furry_mouse     => "#c4a58e"
  :computer_mouse  => "#f4f1fa"
  :electric_fan    => "#f0fbff"
  :sports_fan      => "#4aa653"
  :queen           => "#8a5fd0"
  :measuring_stick => "#f7d577"
}

// Whether the sense's drawing is inside what the selector picks.
pub fn has_drawing(tab: BrowserTab, selector: Str, sense: Sense) -> Bool {
  tab.count(css("{selector} [fill='{telltale(sense)}']")) > 0
}

// This was saved before the album kept casts.
pub const older_save = `{"book":{"pages":["rafters"],"cast":{"senses":["furry_bat","jug","chest","sea_seal","bird_crane","furry_mouse","electric_fan","queen"]},"pins":["trunk"]},"open_at":0,"endings":["hiding"]}`

// A group that draws what's in it as a mirror would.
const mirror = "[transform*='scale(-']"

// How many of the things that the selector picks are inside an odd number of mirrors.
pub fn count_mirrored(tab: BrowserTab, selector: Str) -> Int {
  inside = [1, 2, 3].map(depth => tab.count(css("{mirror} ".repeat(depth) + selector)))
  expect inside[2] == 0
  inside[0] - inside[1]
}

pub fn open_album(tab: BrowserTab) { tab.click(css(".toolbar > button:nth-of-type(2)")) }

pub fn album_place(ending: Page) -> Text {
  ".album li:nth-child({Int(ending) - Int(Page.home_run) + 1})"
}

// Opens the album, and gives the senses that are drawn in an ending's picture.
pub fn in_album(tab: BrowserTab, ending: Page) -> List<Sense> {
  open_album(tab)
  place = album_place(ending)
  expect tab.texts(css("{place} .found")) == [copy ending.title]
  senses = Sense.all.filter(sense => tab.count(css("{place} {actor(sense)}")) > 0)
  tab.click("Back to the book")
  senses
}

pub fn open_shelf(tab: BrowserTab) { tab.click(css(".toolbar > button:nth-of-type(3)")) }

pub fn cover(number: Int) -> Text { ".cover[data-book='{number}']" }

// Pointing at a cover's picture would take Chromium.
pub fn tap_cover(tab: BrowserTab, number: Int) { tab.click(css("{cover(number)} .book-number")) }

pub fn take_down(tab: BrowserTab, number: Int) {
  open_shelf(tab)
  tap_cover(tab, number)
}

// Opens the shelf, and gives what's written on each cover.
pub fn covers(tab: BrowserTab) -> List<Text> {
  open_shelf(tab)
  lines = tab.texts(css(".cover > :is(.book-number, b, small)"))
  tab.click("Back to the book")
  lines.chunks(3).map(parts => parts.join(", "))
}

pub fn shelved_numbers(tab: BrowserTab) -> List<Int> {
  covers(tab).filter_map(text => text.cut(',').0.replace("Book ", "").to_int())
}

// Opens the shelf, and gives the senses that are drawn on a book's cover.
pub fn on_cover(tab: BrowserTab, number: Int) -> List<Sense> {
  open_shelf(tab)
  senses = Sense.all.filter(sense => tab.count(css("{cover(number)} {actor(sense)}")) > 0)
  tab.click("Back to the book")
  senses
}

pub fn open_book(tab: BrowserTab) -> Text { tab.texts(css("#book-number")).join("") }

pub fn page_count(tab: BrowserTab) -> Int { tab.count(css(".page-number:not([disabled])")) }

pub fn pinned(tab: BrowserTab) -> List<Text> {
  tab.texts(css(".member:has(.pin[aria-pressed=true]) b"))
}

// Puts that many books of two pages on the shelf.
pub fn shelve_books(tab: BrowserTab, count: Int) {
  for _ in 0..count {
    turn_pages(tab, 1)
    start_again(tab)
  }
}

pub fn start_again(tab: BrowserTab) {
  tab.click("New book")
  tab.click("Start again")
}

pub fn retell(tab: BrowserTab, button: Str) {
  tab.click(button)
  tab.click("Tell it again")
}
