// What the reader has open, and everything that they can do to it.
import ./rules/book { Book }
import ./rules/reasons { Flip, Refusal }
import ./rules/words { Sense, Word }

// What came of the last thing that the reader did.
pub type News = quiet | switched(wanted: Sense, flips: List<Flip>) | refused(Refusal) | pinned(Word)

pub var book = Book()
pub var open_at = 0
pub var news = News.quiet

pub live page = @book.pages[@open_at]
pub live is_at_end = @book.is_finished() and @open_at == @book.pages.size - 1

pub live refusal: Refusal? = if @news is :refused(it) { it } else { none }

// The words that the last switch changed, in the order that they went.
pub live changed: List<Word> = match @news {
  :switched(wanted, flips) => [wanted.word] + flips.map(flip => flip.sense.word)
  else => []
}

pub fn tap(word: Word) { choose(@book.next_sense(word)) }

pub fn choose(wanted: Sense) {
  if @book.cast.has(wanted) { return }
  before = copy @book.cast
  @book.switch(wanted) catch impossible {
    @news = :refused(reasons.refusal(@book, wanted, impossible.obstacle))
    return
  }

  @news = :switched(wanted, reasons.flips(before, wanted, @book))
}

pub fn toggle_pin(word: Word) {
  @book.toggle_pin(word)
  @news = if @book.pins.has(word) { :pinned(word) } else { :quiet }
}

pub fn unpin_and_retry() {
  refused = @refusal else return
  for pin in refused.pins { @book.toggle_pin(pin) }
  choose(refused.wanted)
}

// Opens the page with the sentence that refused a switch, and keeps pointing at it.
pub fn show_obstacle() {
  if @refusal is some(refusal) { @open_at = refusal.page }
}

pub fn turn_forward() {
  if @is_at_end { return }
  if @open_at == @book.pages.size - 1 { @book.print_next_page() }
  turn_to(@open_at + 1)
}

pub fn turn_back() {
  if @open_at > 0 { turn_to(@open_at - 1) }
}

pub fn turn_to(index: Int) {
  @open_at = index
  @news = :quiet
}
