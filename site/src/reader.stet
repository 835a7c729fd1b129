// What the reader has open, and everything that they can do to it.
import storage
import extra/undo
import ./rules/book { Book }
import ./rules/bookmark { Bookmark }
import ./rules/cast { Cast }
import ./rules/reasons { Flip, Refusal }
import ./rules/words { Sense, Word }

// What came of the last thing that the reader did.
pub type News = quiet | switched(wanted: Sense, flips: List<Flip>) | refused(Refusal) | pinned(Word)

live saved = storage.slot("bookmark", Bookmark(), on.outside_change: forget_recent())
var history = undo.History<Book>.new()
pub var news = News.quiet

pub live book = @saved.value.book
pub live open_at = @saved.value.open_at
pub live page = @saved.value.page()
pub live is_at_end = @saved.value.is_at_end()
pub live endings = @saved.value.endings
pub live can_undo = @history.can_undo()
pub live refusal: Refusal? = if @news is :refused(it) { it } else { none }

// The words that the last switch changed, in the order that they went.
pub live changed: List<Word> = match @news {
  :switched(wanted, flips) => [wanted.word] + flips.map(flip => flip.sense.word)
  else => []
}

pub fn tap(word: Word) { choose(@book.next_sense(word)) }

pub fn choose(wanted: Sense) {
  if not @book.cast.has(wanted) { attempt(@book, wanted) }
}

pub fn unpin_and_retry() {
  refused = @refusal else return
  var unpinned = copy @book
  for pin in refused.pins { unpinned.toggle_pin(pin) }
  attempt(unpinned, refused.wanted)
}

fn attempt(take edited: Book, wanted: Sense) {
  @news = {
    edited.switch(wanted)
    News.switched(wanted, reasons.flips(@book.cast, wanted, edited))
  } catch impossible {
    News.refused(reasons.refusal(edited, wanted, impossible.obstacle))
  }

  keep(edited)
}

pub fn toggle_pin(word: Word) {
  var edited = copy @book
  edited.toggle_pin(word)
  @news = if edited.pins.has(word) { :pinned(word) } else { :quiet }
  keep(edited)
}

fn keep(edited: Book) {
  if edited == @book { return }
  @history.record(@book)
  @saved.set(@saved.value.with_book(edited))
}

pub fn undo_last() {
  var earlier = copy @book
  if not @history.undo(edit earlier) { return }
  @saved.set(@saved.value.with_book(earlier))
  @news = :quiet
}

// Every book has the same first page, but those who are met after it are a surprise.
pub fn start_new_book() {
  casts = Cast().variations([:seal, :crane, :mouse, :fan, :ruler])
  @saved.set(@saved.value.with_new_book(Book(casts[Random.below(casts.size)])))
  forget_recent()
}

pub fn turn_forward() {
  if @is_at_end { return }

  // A new page is printed for good, so Undo mustn't bring back a book that lacks it.
  if @open_at == @book.pages.size - 1 { @history.clear() }
  @saved.set(@saved.value.turned())
  @news = :quiet
}

pub fn turn_back() {
  if @open_at > 0 { turn_to(@open_at - 1) }
}

pub fn turn_to(index: Int) {
  @saved.set(@saved.value.opened_at(index))
  @news = :quiet
}

// Opens the page with the sentence that refused a switch, and keeps pointing at it.
pub fn show_obstacle() {
  if @refusal is some(refusal) { @saved.set(@saved.value.opened_at(refusal.page)) }
}

// This is for when the book is no longer the one that the reader last changed.
fn forget_recent() {
  @history.clear()
  @news = :quiet
}
