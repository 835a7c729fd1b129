import json { Json }
import ./another_ending
import ./book { Book, can_begin }
import ./cast { Cast }
import ./moves { Move, News, Outcome, Step }
import ./reasons { Refusal }
import ./salvage { salvage }
import ./story { Chapter, Page }
import ./words { Sense, Word }

part shelf

// All that's kept between visits: the open book and its place, the endings of every telling, and
// the shelf.
pub type Bookmark {
  pub readonly book: Book = Book(),
  pub readonly open_at: Int = 0,
  pub readonly endings: List<Page> = [],
  // The cast that each ending was last printed with. An older save has endings and no casts.
  casts: Map<Page, Cast> = Map(),
  // The open book's number, and the highest that any book has had.
  pub readonly number: Int = 1,
  begun: Int = 1,
  // The last to be put away comes first.
  pub readonly shelf: List<Shelved> = [],
} where 0 <= open_at < book.pages.size
  // Only endings are counted, and each of them once.
  claim every page in @endings { page.is_ending() }
  // allow(slow-guard): There are five endings, so the test stops by the sixth.
  claim every i in 0..@endings.size { not @endings[..i].has(@endings[i]) }
  claim every ending, cast in @casts { ending.is_given_to(cast) }
  claim @shelf.size <= shelf_size
  // No two books have the same number, and none has one that's still to be given out.
  claim 1 <= @number <= @begun
  claim every shelved in @shelf { shelved.number != @number and shelved.number <= @begun }
  // This isn't `all_distinct`, which is only for proofs and wouldn't be tested as a save is read.
  // allow(slow-guard): A shelf of more than twelve has already been refused.
  claim every i in 0..@shelf.size {
    every j in 0..i { @shelf[j].number != @shelf[i].number }
  }

pub Bookmark is Json

pub fn Bookmark.new(take book: Book = Book()) -> Bookmark { Bookmark { book } }

// Reads a saved bookmark, or else all the parts of it that aren't spoiled.
pub fn Bookmark.read(text: Str) -> Bookmark? {
  json.try_decode<Bookmark>(text) else json.try_decode<Bookmark>(try salvage(text))
}

// The cast that the album draws an ending with.
pub fn Bookmark.cast_of(self, ending: Page) -> Cast {
  claim if ending.is_ending() { ending.suits(result) and ending.is_given_to(result) }

  @casts.get(ending) else stand_in(ending)
}

const batting = Cast().recast(:wooden_bat).recast(:ballplayer).recast(:elephant)

table stand_in(ending: Page) -> Cast {
  :home_run => batting
  :seesaw   => batting.recast(:measuring_stick)
  :cocoa    => Cast()
  :hiding   => Cast().recast(:measuring_stick)
  else      => Cast().recast(:measuring_stick).recast(:elephant)
}

pub fn Bookmark.page(self) -> Page { @book.pages[@open_at] }

pub fn Bookmark.is_at_end(self) -> Bool {
  claim result == @page().is_ending()

  @book.is_finished() and @open_at == @book.pages.size - 1
}

// This and `rearrange` are the only ways to change a bookmark, so what they claim is true of all
// that a reader does.
pub fn Bookmark.make(edit self, move: Move) -> Outcome {
  spec was = old @book
  spec is_printing =
    move is :turn_forward and old @open_at == was.pages.size - 1 and not was.is_finished()

  // The printed pages stay as they are, and only turning past the last of them adds one.
  claim @book.pages.size == was.pages.size + (if is_printing { 1 } else { 0 })
  claim @book.pages[..was.pages.size] == was.pages

  // Nothing that's done in the open book touches another.
  claim @shelf == old @shelf and @number == old @number and @begun == old @begun

  // A pinned word keeps its meaning, unless the reader says otherwise.
  claim every pin in was.pins {
    move.releases(pin) or @book.cast.sense(pin) == was.cast.sense(pin)
  }

  // No ending is lost, and the only one that's gained is the one that was just turned to.
  claim every page: Page {
    @endings.has(page)
      == ((old @endings).has(page)
        or (move is :turn_forward
          and not old @is_at_end()
          and page == @page()
          and page.is_ending()))
  }

  // Printing an ending puts the book's cast in the album, and nothing else changes a picture there.
  claim every page: Page {
    is_printed = is_printing and page == @page() and page.is_ending()
    @cast_of(page) == if is_printed { was.cast } else { (old self).cast_of(page) }
  }

  // A switch that's refused costs the reader nothing, not even a pin.
  claim if result.news is :refused(_) { @book == was }

  claim if move is :choose(wanted, unpinning) {
    moves.answers(@book, result.news, was, wanted, unpinning)
  }

  claim if move is :toggle_pin(word) {
    @book.cast == was.cast and every other: Word {
      @book.pins.has(other) == (was.pins.has(other) != (other == word))
    }
  }

  claim if move is :turn_forward | :turn_to(_) { @book.cast == was.cast and @book.pins == was.pins }

  // A step records just what the move did, and Undo takes it back if nothing has happened since.
  claim if result.step is some(step) { step.before == was and step.after == @book }
  claim if result.step is some(step) and step.switched is some(word) {
    move is :choose(wanted, _) and wanted.word == word
  }

  claim (result.step is not none) == (move is :choose(_, _) | :toggle_pin(_) and @book != was)
  claim if move is :undo(step) {
    @book == if step.after == was { step.before } else { was }
  }

  claim @open_at == match move {
    :turn_forward if not old @is_at_end() => old @open_at + 1
    :turn_to(index) if 0 <= index < was.pages.size => index
    else => old @open_at
  }

  claim never panics except ["deep recursion"]
  claim terminates

  match move {
    :choose(wanted, unpinning) => return @take_step(moves.choose(@book, wanted, unpinning))
    :toggle_pin(word) => return @take_step(moves.toggle_pin(@book, word))
    :undo(step) => if step.after == @book { @book = step.before }
    :turn_forward => @turn_forward()
    // Something else may just have saved a shorter book, which doesn't have this page.
    :turn_to(index) => if 0 <= index < @book.pages.size { @open_at = index }
  }

  Outcome {}
}

// Makes the move if the book that the reader was shown is still the open one.
pub fn Bookmark.make_in(edit self, shown: Int, move: Move) -> Outcome {
  claim if shown != old @number { identical(self, old self) and result == Outcome {} }

  if shown == @number { @make(move) } else { Outcome {} }
}

fn Bookmark.take_step(edit self, made: (Step, News)) -> Outcome {
  (step, news) = made
  @book = step.after
  Outcome { news, step: if step.after == step.before { none } else { step } }
}

// Goes on one page, which is printed if it's the first time there.
fn Bookmark.turn_forward(edit self) {
  if @is_at_end() { return }
  is_first_time = @open_at == @book.pages.size - 1
  if is_first_time { @book.print_next_page() }

  @open_at += 1
  page = @page()
  if not page.is_ending() { return }
  if not @endings.has(page) { @endings.push(page) }
  if is_first_time { @casts[page] = @book.cast }
}

// The album never holds more than the story's five endings.
pub proof fn endings_fit_the_album(bookmark: Bookmark) { claim bookmark.endings.size <= 5 }
