import json { Json }
import ./another_ending
import ./book { Book }
import ./cast { Cast }
import ./moves { Move, News, Outcome, Step }
import ./salvage { salvage }
import ./shelf { Beginning, ShelfMove, Shelved, shelf_size }
import ./story { Page }
import ./words { Word }

// All that's kept between visits: the open book and its place, the endings of every telling, and
// the shelf.
pub type Bookmark {
  pub readonly book: Book = Book(),
  pub readonly open_at: Int = 0,
  pub readonly endings: List<Page> = [],
  // The cast that each ending was last printed with. An older save has endings and no casts.
  casts: Map<Page, Cast> = Map(),
  // The open book's number, and the highest that any book has had.
  pub readonly number: Int = 1,
  begun: Int = 1,
  // The last to be put away comes first.
  pub readonly shelf: List<Shelved> = [],
} where 0 <= open_at < book.pages.size
  // Only endings are counted, and each of them once.
  claim every page in @endings { page.is_ending() }
  // allow(slow-guard): There are five endings, so the test stops by the sixth.
  claim every i in 0..@endings.size { not @endings[..i].has(@endings[i]) }
  claim every ending, cast in @casts { ending.is_given_to(cast) }
  claim @shelf.size <= shelf_size
  // No two books have the same number, and none has one that's still to be given out.
  claim 1 <= @number <= @begun
  claim every shelved in @shelf { shelved.number != @number and shelved.number <= @begun }
  // This isn't `all_distinct`, which is only for proofs and wouldn't be tested as a save is read.
  // allow(slow-guard): A shelf of more than twelve has already been refused.
  claim every i in 0..@shelf.size {
    every j in 0..i { @shelf[j].number != @shelf[i].number }
  }

pub Bookmark is Json

pub fn Bookmark.new(take book: Book = Book()) -> Bookmark { Bookmark { book } }

// Reads a saved bookmark, or else all the parts of it that aren't spoiled.
pub fn Bookmark.read(text: Str) -> Bookmark? {
  json.try_decode<Bookmark>(text) else json.try_decode<Bookmark>(try salvage(text))
}

// The cast that the album draws an ending with.
pub fn Bookmark.cast_of(self, ending: Page) -> Cast {
  claim if ending.is_ending() { ending.suits(result) and ending.is_given_to(result) }

  @casts.get(ending) else stand_in(ending)
}

const batting = Cast().recast(:wooden_bat).recast(:ballplayer).recast(:elephant)

table stand_in(ending: Page) -> Cast {
  :home_run => batting
  :seesaw   => batting.recast(:measuring_stick)
  :cocoa    => Cast()
  :hiding   => Cast().recast(:measuring_stick)
  else      => Cast().recast(:measuring_stick).recast(:elephant)
}

pub fn Bookmark.page(self) -> Page { @book.pages[@open_at] }

pub fn Bookmark.is_at_end(self) -> Bool {
  claim result == @page().is_ending()

  @book.is_finished() and @open_at == @book.pages.size - 1
}

// This and `rearrange` are the only ways to change a bookmark, so what they claim is true of all
// that a reader does.
pub fn Bookmark.make(edit self, move: Move) -> Outcome {
  spec was = old @book
  spec is_printing =
    move is :turn_forward and old @open_at == was.pages.size - 1 and not was.is_finished()

  // The printed pages stay as they are, and only turning past the last of them adds one.
  claim @book.pages.size == was.pages.size + (if is_printing { 1 } else { 0 })
  claim @book.pages[..was.pages.size] == was.pages

  // Nothing that's done in the open book touches another.
  claim @shelf == old @shelf and @number == old @number and @begun == old @begun

  // A pinned word keeps its meaning, unless the reader says otherwise.
  claim every pin in was.pins {
    move.releases(pin) or @book.cast.sense(pin) == was.cast.sense(pin)
  }

  // No ending is lost, and the only one that's gained is the one that was just turned to.
  claim every page: Page {
    @endings.has(page)
      == ((old @endings).has(page)
        or (move is :turn_forward
          and not old @is_at_end()
          and page == @page()
          and page.is_ending()))
  }

  // Printing an ending puts the book's cast in the album, and nothing else changes a picture there.
  claim every page: Page {
    is_printed = is_printing and page == @page() and page.is_ending()
    @cast_of(page) == if is_printed { was.cast } else { (old self).cast_of(page) }
  }

  // A switch that's refused costs the reader nothing, not even a pin.
  claim if result.news is :refused(_) { @book == was }

  claim if move is :choose(wanted, unpinning) {
    moves.answers(@book, result.news, was, wanted, unpinning)
  }

  claim if move is :toggle_pin(word) {
    @book.cast == was.cast and every other: Word {
      @book.pins.has(other) == (was.pins.has(other) != (other == word))
    }
  }

  claim if move is :turn_forward | :turn_to(_) { @book.cast == was.cast and @book.pins == was.pins }

  // A step records just what the move did, and Undo takes it back if nothing has happened since.
  claim if result.step is some(step) { step.before == was and step.after == @book }
  claim if result.step is some(step) and step.switched is some(word) {
    move is :choose(wanted, _) and wanted.word == word
  }

  claim (result.step is not none) == (move is :choose(_, _) | :toggle_pin(_) and @book != was)
  claim if move is :undo(step) {
    @book == if step.after == was { step.before } else { was }
  }

  claim @open_at == match move {
    :turn_forward if not old @is_at_end() => old @open_at + 1
    :turn_to(index) if 0 <= index < was.pages.size => index
    else => old @open_at
  }

  claim never panics except ["deep recursion"]
  claim terminates

  match move {
    :choose(wanted, unpinning) => return @take_step(moves.choose(@book, wanted, unpinning))
    :toggle_pin(word) => return @take_step(moves.toggle_pin(@book, word))
    :undo(step) => if step.after == @book { @book = step.before }
    :turn_forward => @turn_forward()
    // Something else may just have saved a shorter book, which doesn't have this page.
    :turn_to(index) => if 0 <= index < @book.pages.size { @open_at = index }
  }

  Outcome {}
}

// Makes the move if the book that the reader was shown is still the open one.
pub fn Bookmark.make_in(edit self, shown: Int, move: Move) -> Outcome {
  claim if shown != old @number { identical(self, old self) and result == Outcome {} }

  if shown == @number { @make(move) } else { Outcome {} }
}

fn Bookmark.take_step(edit self, made: (Step, News)) -> Outcome {
  (step, news) = made
  @book = step.after
  Outcome { news, step: if step.after == step.before { none } else { step } }
}

// Goes on one page, which is printed if it's the first time there.
fn Bookmark.turn_forward(edit self) {
  if @is_at_end() { return }
  is_first_time = @open_at == @book.pages.size - 1
  if is_first_time { @book.print_next_page() }

  @open_at += 1
  page = @page()
  if not page.is_ending() { return }
  if not @endings.has(page) { @endings.push(page) }
  if is_first_time { @casts[page] = @book.cast }
}

// The open book as it would be put away, or none if it would be let go.
pub fn Bookmark.to_shelve(self) -> Shelved? {
  if @book.pages.size < 2 { return none }
  Shelved { number: @number, book: @book, open_at: @open_at }
}

// No book can be begun unless one is given away.
pub fn Bookmark.needs_room(self) -> Bool { @to_shelve() is not none and @shelf.size == shelf_size }

// Each book that the move names is still where the reader saw it.
pub fn Bookmark.has_in_place(self, move: ShelfMove) -> Bool {
  if move is :begin(shown, _, _) and shown != @number { return false }
  if move.removes() is some(shelved) { @shelf.has(shelved) } else { true }
}

spec fn Bookmark.is_open_as(self, shelved: Shelved) -> Bool {
  @number == shelved.number and @book == shelved.book and @open_at == shelved.open_at
}

spec fn Bookmark.allows(self, move: ShelfMove) -> Bool {
  match move {
    :take_down(shelved) | :give_away(shelved) => @shelf.has(shelved)
    :begin(shown, beginning, giving_away) => shown == @number
      and @begun < Int.max_value()
      and beginning.is_possible(@book)
      and match giving_away {
        some(shelved) => @shelf.has(shelved)
        none => @shelf.size < 12 or @book.pages.size == 1
      }
  }
}

// Gives none, and changes nothing, if the move can't be made.
pub fn Bookmark.rearrange(edit self, move: ShelfMove) -> News? {
  spec was = old self
  spec is_made = result is not none

  // It all happens, or none of it does.
  claim is_made == was.allows(move)
  claim if not is_made { identical(self, was) }

  // A book on the shelf stays there as it is, unless it's opened as it is or was chosen to go.
  claim every shelved in was.shelf {
    @shelf.has(shelved) or match move {
      :take_down(_) => @is_open_as(shelved)
      :give_away(chosen) => chosen == shelved
      :begin(_, _, chosen) => chosen == shelved
    }
  }

  // An open book of two or more pages stays open, or is first on the shelf, just as it was.
  claim if was.book.pages.size >= 2 and @number != was.number {
    @shelf.size > 0 and was.is_open_as(@shelf[0])
  }

  claim if @number == was.number { @book == was.book and @open_at == was.open_at }

  // Nothing else comes onto the shelf, and the others keep their order.
  claim if is_made {
    added = if @number != was.number and was.book.pages.size >= 2 { 1 } else { 0 }
    @shelf[added..] == was.shelf.filter(it => it != move.removes())
  }

  claim if is_made {
    match move {
      :take_down(shelved) => @is_open_as(shelved) and @begun == was.begun
      :give_away(_) => @number == was.number and @begun == was.begun
      :begin(_, beginning, _) => @number == was.begun + 1
        and @begun == @number
        and @open_at == @book.pages.size - 1
        and beginning.leads_to(@book, was.book)
    }
  }

  claim if move is :begin(_, :another_ending, _) and result is some(news) {
    another_ending.lists_changes(news, @book.cast, was.book.cast)
  }

  // No copy is begun with a pinned word changed, unless the reader insists on a switch.
  claim if is_made and move is :begin(_, :retold(_) | :another_ending, _) {
    every pin in was.book.pins { @book.cast.sense(pin) == was.book.cast.sense(pin) }
  }

  // The album only changes if "Tell it my way" prints an ending.
  claim every page: Page {
    is_printed =
      is_made and move is :begin(_, :my_way(_, _), _) and page == @page() and page.is_ending()
    @endings.has(page) == (was.endings.has(page) or is_printed)
      and @cast_of(page) == if is_printed { @book.cast } else { was.cast_of(page) }
  }

  claim never panics except ["deep recursion"]
  claim terminates

  if not @has_in_place(move) { return none }

  match move {
    :begin(_, beginning, giving_away) => return @begin(beginning, giving_away)
    :take_down(shelved) => @open(shelved.number, shelved.book, shelved.open_at, copy shelved)
    :give_away(shelved) => @shelf.retain(it => it != shelved)
  }

  News.quiet
}

fn Bookmark.begin(edit self, beginning: Beginning, giving_away: Shelved?) -> News? {
  proved require if giving_away is some(shelved) { @shelf.has(shelved) }

  if @needs_room() and giving_away is none { return none }
  number = try @begun.checked_add(1)
  match beginning {
    :afresh(cast) => @open(number, Book(cast), 0, giving_away)
    :retold(kept) => {
      if not (1 <= kept < @book.pages.size) { return none }
      @open(number, @book.retold(kept), kept - 1, giving_away)
    }
    :my_way(kept, wanted) => {
      if not (1 <= kept < @book.pages.size) { return none }
      (book, news) = try moves.insist(@book.retold(kept), wanted)
      @open(number, book, kept - 1, giving_away)
      @turn_forward()
      return news
    }
    :another_ending => {
      if not @book.is_finished() { return none }
      (book, news) = try another_ending.retell(@book)
      @open(number, book, book.pages.size - 1, giving_away)
      return news
    }
  }

  News.quiet
}

// Puts the open book away, takes `leaving` off the shelf, and opens another book.
fn Bookmark.open(edit self, number: Int, book: Book, open_at: Int, leaving: Shelved?) {
  proved require number >= 1 and number != @number and 0 <= open_at < book.pages.size
  proved require every shelved in @shelf { shelved == leaving or shelved.number != number }
  proved require if leaving is some(shelved) { @shelf.has(shelved) } else { not @needs_room() }

  var shelf = @shelf.filter(it => it != leaving)
  if @to_shelve() is some(shelved) { shelf.insert(0, shelved) }
  self = Bookmark { ..self, book, open_at, number, begun: max(@begun, number), shelf }
}

// The album never holds more than the story's five endings.
pub proof fn endings_fit_the_album(bookmark: Bookmark) { claim bookmark.endings.size <= 5 }
