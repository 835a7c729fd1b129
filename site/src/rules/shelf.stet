// The books that have been put away, and the moves that take a book to or from the shelf.
part of bookmark

pub const shelf_size = 12

// A book as it was put away. One that has only its first page never is.
pub data Shelved { number: Int, book: Book, open_at: Int }
  where number >= 1 and book.pages.size >= 2 and 0 <= open_at < book.pages.size

pub Shelved is Json

pub fn Shelved.cover(self) -> Page { @book.last_page() }

// Each move names the books that the reader was shown, since another tab may have moved them. The
// open one is named by its number, and a shelved one by all that it holds.
pub type ShelfMove =
  | begin(shown: Int, beginning: Beginning, giving_away: Shelved?)
  | take_down(Shelved)
  | give_away(Shelved)

pub type OpeningCast = Cast where can_begin(it)

// A retelling keeps that many of the open book's pages, or for another ending, all but the last.
pub type Beginning =
  | afresh(OpeningCast)
  | retold(kept: Int)
  | my_way(kept: Int, wanted: Sense)
  | another_ending

pub spec fn Beginning.is_possible(self, open: Book) -> Bool {
  match self {
    :afresh(_) => true
    :retold(kept) => 1 <= kept < open.pages.size
    :my_way(kept, wanted) => 1 <= kept < open.pages.size and any cast: Cast {
      cast.has(wanted) and every page in open.pages[..kept] { page.suits(cast) }
    }
    :another_ending => another_ending.is_possible(open)
  }
}

// The book is the one that this begins, when the other was open.
pub spec fn Beginning.leads_to(self, book: Book, was: Book) -> Bool {
  match self {
    :afresh(cast) => book.pages == [:rafters] and book.cast == cast and book.pins.is_empty()
    :retold(kept) => book.pages == was.pages[..kept]
      and book.cast == was.cast
      and book.pins == was.pins.filter(pin => book.words().has(pin))
    :my_way(kept, wanted) => book.pages.size == kept + 1
      and book.pages[..kept] == was.pages[..kept]
      and Chapter.all[kept].page_for(book.cast) == book.pages[kept]
      and moves.is_insisted(book.cast, book.pins, was.retold(kept), wanted)
    :another_ending => another_ending.is_retelling(book, was)
  }
}

// The book that the move takes off the shelf.
pub fn ShelfMove.removes(self) -> Shelved? {
  match self {
    :begin(_, _, giving_away) => giving_away
    :take_down(shelved) | :give_away(shelved) => shelved
  }
}

// The open book as it would be put away, or none if it would be let go.
pub fn Bookmark.to_shelve(self) -> Shelved? {
  if @book.pages.size < 2 { return none }
  Shelved { number: @number, book: @book, open_at: @open_at }
}

// No book can be begun unless one is given away.
pub fn Bookmark.needs_room(self) -> Bool { @to_shelve() is not none and @shelf.size == shelf_size }

// Each book that the move names is still where the reader saw it.
pub fn Bookmark.has_in_place(self, move: ShelfMove) -> Bool {
  if move is :begin(shown, _, _) and shown != @number { return false }
  if move.removes() is some(shelved) { @shelf.has(shelved) } else { true }
}

spec fn Bookmark.is_open_as(self, shelved: Shelved) -> Bool {
  @number == shelved.number and @book == shelved.book and @open_at == shelved.open_at
}

spec fn Bookmark.allows(self, move: ShelfMove) -> Bool {
  match move {
    :take_down(shelved) | :give_away(shelved) => @shelf.has(shelved)
    :begin(shown, beginning, giving_away) => shown == @number
      and @begun < Int.max_value()
      and beginning.is_possible(@book)
      and match giving_away {
        some(shelved) => @shelf.has(shelved)
        none => @shelf.size < 12 or @book.pages.size == 1
      }
  }
}

// Gives none, and changes nothing, if the move can't be made.
pub fn Bookmark.rearrange(edit self, move: ShelfMove) -> News? {
  spec was = old self
  spec is_made = result is not none

  // It all happens, or none of it does.
  claim is_made == was.allows(move)
  claim if not is_made { identical(self, was) }

  // A book on the shelf stays there as it is, unless it's opened as it is or was chosen to go.
  claim every shelved in was.shelf {
    @shelf.has(shelved) or match move {
      :take_down(_) => @is_open_as(shelved)
      :give_away(chosen) => chosen == shelved
      :begin(_, _, chosen) => chosen == shelved
    }
  }

  // An open book of two or more pages stays open, or is first on the shelf, just as it was.
  claim if was.book.pages.size >= 2 and @number != was.number {
    @shelf.size > 0 and was.is_open_as(@shelf[0])
  }

  claim if @number == was.number { @book == was.book and @open_at == was.open_at }

  // Nothing else comes onto the shelf, and the others keep their order.
  claim if is_made {
    added = if @number != was.number and was.book.pages.size >= 2 { 1 } else { 0 }
    @shelf[added..] == was.shelf.filter(it => it != move.removes())
  }

  claim if is_made {
    match move {
      :take_down(shelved) => @is_open_as(shelved) and @begun == was.begun
      :give_away(_) => @number == was.number and @begun == was.begun
      :begin(_, beginning, _) => @number == was.begun + 1
        and @begun == @number
        and @open_at == @book.pages.size - 1
        and beginning.leads_to(@book, was.book)
    }
  }

  claim if move is :begin(_, :another_ending, _) and result is some(news) {
    another_ending.lists_changes(news, @book.cast, was.book.cast)
  }

  // No copy is begun with a pinned word changed, unless the reader insists on a switch.
  claim if is_made and move is :begin(_, :retold(_) | :another_ending, _) {
    every pin in was.book.pins { @book.cast.sense(pin) == was.book.cast.sense(pin) }
  }

  // The album only changes if "Tell it my way" prints an ending.
  claim every page: Page {
    is_printed =
      is_made and move is :begin(_, :my_way(_, _), _) and page == @page() and page.is_ending()
    @endings.has(page) == (was.endings.has(page) or is_printed)
      and @cast_of(page) == if is_printed { @book.cast } else { was.cast_of(page) }
  }

  claim never panics except ["deep recursion"]
  claim terminates

  if not @has_in_place(move) { return none }

  match move {
    :begin(_, beginning, giving_away) => return @begin(beginning, giving_away)
    :take_down(shelved) => @open(shelved.number, shelved.book, shelved.open_at, copy shelved)
    :give_away(shelved) => @shelf.retain(it => it != shelved)
  }

  News.quiet
}

fn Bookmark.begin(edit self, beginning: Beginning, giving_away: Shelved?) -> News? {
  proved require if giving_away is some(shelved) { @shelf.has(shelved) }

  if @needs_room() and giving_away is none { return none }
  number = try @begun.checked_add(1)
  match beginning {
    :afresh(cast) => @open(number, Book(cast), 0, giving_away)
    :retold(kept) => {
      if not (1 <= kept < @book.pages.size) { return none }
      @open(number, @book.retold(kept), kept - 1, giving_away)
    }
    :my_way(kept, wanted) => {
      if not (1 <= kept < @book.pages.size) { return none }
      (book, news) = try moves.insist(@book.retold(kept), wanted)
      @open(number, book, kept - 1, giving_away)
      @turn_forward()
      return news
    }
    :another_ending => {
      if not @book.is_finished() { return none }
      (book, news) = try another_ending.retell(@book)
      @open(number, book, book.pages.size - 1, giving_away)
      return news
    }
  }

  News.quiet
}

// Puts the open book away, takes `leaving` off the shelf, and opens another book.
fn Bookmark.open(edit self, number: Int, book: Book, open_at: Int, leaving: Shelved?) {
  proved require number >= 1 and number != @number and 0 <= open_at < book.pages.size
  proved require every shelved in @shelf { shelved == leaving or shelved.number != number }
  proved require if leaving is some(shelved) { @shelf.has(shelved) } else { not @needs_room() }

  var shelf = @shelf.filter(it => it != leaving)
  if @to_shelve() is some(shelved) { shelf.insert(0, shelved) }
  self = Bookmark { ..self, book, open_at, number, begun: max(@begun, number), shelf }
}

// "Tell it my way" is never offered in vain.
pub proof fn my_way_is_possible(book: Book, refusal: Refusal) {
  require refusal.is_true_of(book) and refusal.pins.is_empty()
  claim Beginning.my_way(refusal.page, refusal.wanted).is_possible(book)
}
