// What the reader has open, and everything that they can do to it.
import storage
import extra/undo
import ./rules/bookmark { Bookmark, ShelfMove }
import ./rules/cast { Cast }
import ./rules/moves { Move, News, Step }
import ./rules/reasons { Refusal }
import ./rules/story { Page }
import ./rules/words { Sense, Word }

// What earlier editions of the page saved, which stands in until the first move. It isn't copied
// over as the page opens, since what a crash took may not be back yet.
live earlier =
  storage.slot("bookmark", Bookmark(), from_text: Bookmark.read, on.outside_change: forget_recent())

// Only the area `:unsent` outlasts a crash.
live saved = storage.slot(
  "bookmark",
  @earlier.value,
  from_text: Bookmark.read,
  area: :unsent,
  shows_notice: false,
  on.outside_change: forget_recent(),
)

var history = undo.History<Step?>.new()

// What came of the last thing that the reader did.
pub var news = News.quiet

// A CSS selector for the part of the page that last asked for a switch.
pub var last_tapped = ""

pub live book = @saved.value.book
pub live open_at = @saved.value.open_at
pub live page = @saved.value.page()
pub live is_at_end = @saved.value.is_at_end()
pub live endings = @saved.value.endings
pub live number = @saved.value.number
pub live shelf = @saved.value.shelf
pub live is_worth_shelving = @saved.value.to_shelve() is not none
pub live needs_room = @saved.value.needs_room()
pub live is_unsaved = @saved.has_failed
pub live can_undo = @history.can_undo()
pub live refusal: Refusal? = if @news is :refused(it) { it } else { none }

// The words that were last changed, in the order that the strip has them.
pub live changed: List<Word> = match @news {
  :switched(wanted, flips) => [wanted.word] + flips.map(flip => flip.sense.word)
  :another_ending(senses) => senses.map(sense => sense.word)
  else => []
}

pub fn cast_of(ending: Page) -> Cast? { @saved.value.cast_of(ending) }

pub fn has_in_place(move: ShelfMove) -> Bool { @saved.value.has_in_place(move) }

pub fn tap(word: Word, tapped: Str) { choose(@book.next_sense(word), tapped) }

pub fn choose(wanted: Sense, tapped: Str) {
  if not @book.cast.has(wanted) { ask_for(wanted, [], tapped) }
}

pub fn unpin_and_retry() {
  if @refusal is some(refusal) { ask_for(refusal.wanted, copy refusal.pins, "#news") }
}

fn ask_for(wanted: Sense, unpinning: [Word], tapped: Str) {
  @last_tapped = tapped
  @news = make(:choose(wanted, unpinning))
  if @news is :refused(_) { show_refusal() }
}

pub fn refuse_another_ending(pins: [Word]) {
  @news = :no_other_ending(pins)
  show_refusal()
}

// On a small screen the strip may be out of sight, and the tap would seem to do nothing.
fn show_refusal() { Window.scroll_into_view("news") }

pub fn toggle_pin(word: Word) { @news = make(:toggle_pin(word)) }

pub fn undo_last() {
  var last: Step? = none
  @history.undo(edit last)
  if last is some(step) { @news = make(:undo(step)) }
}

pub fn turn_forward() {
  if @is_at_end { return }

  // A new page is printed for good, so Undo has nothing to go back to.
  if @open_at == @book.pages.size - 1 { @history.clear() }
  @news = make(:turn_forward)
}

pub fn turn_back() {
  if @open_at > 0 { turn_to(@open_at - 1) }
}

pub fn turn_to(index: Int) { @news = make(:turn_to(index)) }

// Opens the page with the sentence that refused a switch, and keeps pointing at it.
pub fn show_obstacle() {
  if @refusal is some(refusal) {
    _ = make(:turn_to(refusal.page))
    Window.scroll_into_view("obstacle")
  }
}

// Every change to what's saved goes through `make` or `rearrange`, which app.stet claims. The move
// is made on the newest save, even if another tab has just made it and this one hasn't yet heard.
pub fn make(move: Move) -> News {
  shown = @number
  outcome = @saved.change(it => it.make_in(shown, move))
  if outcome.step is not none { @history.record(outcome.step) }
  outcome.news
}

// Returns false if the move could no longer be made.
pub fn rearrange(move: ShelfMove) -> Bool {
  outcome = @saved.change(it => it.rearrange(move)) else return false
  if move is not :give_away(_) {
    @history.clear()
    @news = outcome
    @last_tapped = "#news"
  }

  true
}

// This is for when the book is no longer the one that the reader last changed.
fn forget_recent() {
  @history.clear()
  @news = :quiet
}
