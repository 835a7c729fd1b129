import json { Json }
import ./book { Book }
import ./moves { Move, News, Outcome, Step }
import ./story { Page }
import ./words { Word }

// All that's kept between visits: the book, where it's open, and the endings of every telling.
pub type Bookmark {
  pub readonly book: Book = Book(),
  pub readonly open_at: Int = 0,
  pub readonly endings: List<Page> = [],
} where 0 <= open_at < book.pages.size
  // Only endings are counted, and each of them once.
  claim every page in @endings { page.is_ending() }
  // allow(slow-guard): There are five endings, so the test stops by the sixth.
  claim every i in 0..@endings.size { not @endings[..i].has(@endings[i]) }

pub Bookmark is Json

pub fn Bookmark.new(take book: Book = Book()) -> Bookmark { Bookmark { book } }

// The part of a saved bookmark that's worth having even if the rest can't be read.
data Album { endings: List<Text> }
Album is Json

// Reads a saved bookmark. One that breaks a rule gives a fresh book, with the endings that it
// names.
pub fn Bookmark.read(text: Str) -> Bookmark? {
  if json.try_decode<Bookmark>(text) is some(bookmark) { return bookmark }

  album = try json.try_decode<Album>(text)
  endings = Page.all.filter(page => page.is_ending() and album.endings.has(page.name))
  if endings.is_empty() { none } else { Bookmark { endings } }
}

pub fn Bookmark.page(self) -> Page { @book.pages[@open_at] }

pub fn Bookmark.is_at_end(self) -> Bool {
  claim result == @page().is_ending()

  @book.is_finished() and @open_at == @book.pages.size - 1
}

// This is the only way to change a bookmark, so what it claims is true of all that a reader does.
pub fn Bookmark.make(edit self, move: Move) -> Outcome {
  spec was = old @book

  // Until a new book is begun, the printed pages stay as they are, and only turning past the last
  // of them adds one.
  claim if move is not :start_new(_) {
    is_printing =
      move is :turn_forward and old @open_at == was.pages.size - 1 and not was.is_finished()
    @book.pages.size == was.pages.size + (if is_printing { 1 } else { 0 })
      and @book.pages[..was.pages.size] == was.pages
  }

  // A pinned word keeps its meaning, unless the reader says otherwise.
  claim every pin in was.pins {
    move.releases(pin) or @book.cast.sense(pin) == was.cast.sense(pin)
  }

  // No ending is lost, and the only one that's gained is the one that was just turned to.
  claim every page: Page {
    @endings.has(page)
      == ((old @endings).has(page)
        or (move is :turn_forward
          and not old @is_at_end()
          and page == @page()
          and page.is_ending()))
  }

  // A switch that's refused costs the reader nothing, not even a pin.
  claim if result.news is :refused(_) { @book == was }

  claim if move is :choose(wanted, unpinning) {
    moves.answers(@book, result.news, was, wanted, unpinning)
  }

  claim if move is :toggle_pin(word) {
    @book.cast == was.cast and every other: Word {
      @book.pins.has(other) == (was.pins.has(other) != (other == word))
    }
  }

  claim if move is :turn_forward | :turn_to(_) { @book.cast == was.cast and @book.pins == was.pins }

  claim if move is :start_new(cast) {
    @book.pages == [:rafters] and @book.cast == cast and @book.pins.is_empty()
  }

  // A step records just what the move did, and Undo takes it back if nothing has happened since.
  claim if result.step is some(step) { step.before == was and step.after == @book }
  claim if result.step is some(step) and step.switched is some(word) {
    move is :choose(wanted, _) and wanted.word == word
  }

  claim (result.step is not none) == (move is :choose(_, _) | :toggle_pin(_) and @book != was)
  claim if move is :undo(step) {
    @book == if step.after == was { step.before } else { was }
  }

  claim @open_at == match move {
    :turn_forward if not old @is_at_end() => old @open_at + 1
    :turn_to(index) if 0 <= index < was.pages.size => index
    :start_new(_) => 0
    else => old @open_at
  }

  claim never panics except ["deep recursion"]
  claim terminates

  match move {
    :choose(wanted, unpinning) => return @take_step(moves.choose(@book, wanted, unpinning))
    :toggle_pin(word) => return @take_step(moves.toggle_pin(@book, word))
    :undo(step) => if step.after == @book { @book = step.before }
    :turn_forward => @turn_forward()
    // Another tab may just have begun a new book, which doesn't have this page.
    :turn_to(index) => if 0 <= index < @book.pages.size { @open_at = index }
    :start_new(cast) => self = Bookmark { book: Book(cast), endings: @endings }
  }

  Outcome {}
}

fn Bookmark.take_step(edit self, made: (Step, News)) -> Outcome {
  (step, news) = made
  @book = step.after
  Outcome { news, step: if step.after == step.before { none } else { step } }
}

// Goes on one page, which is printed if it's the first time there.
fn Bookmark.turn_forward(edit self) {
  if @is_at_end() { return }
  if @open_at == @book.pages.size - 1 { @book.print_next_page() }

  @open_at += 1
  page = @page()
  if page.is_ending() and not @endings.has(page) { @endings.push(page) }
}

// The album never holds more than the story's five endings.
pub proof fn endings_fit_the_album(bookmark: Bookmark) { claim bookmark.endings.size <= 5 }
