// The books that have been put away, and the moves that take a book to or from the shelf.
import json { Json }
import ./another_ending
import ./book { Book, can_begin }
import ./cast { Cast }
import ./moves { is_insisted }
import ./reasons { Refusal }
import ./story { Chapter, Page }
import ./words { Sense }

pub const shelf_size = 12

// A book as it was put away. One that has only its first page never is.
pub data Shelved { number: Int, book: Book, open_at: Int }
  where number >= 1 and book.pages.size >= 2 and 0 <= open_at < book.pages.size

pub Shelved is Json

pub fn Shelved.cover(self) -> Page { @book.last_page() }

// Each move names the books that the reader was shown, since another tab may have moved them. The
// open one is named by its number, and a shelved one by all that it holds.
pub type ShelfMove =
  | begin(shown: Int, beginning: Beginning, giving_away: Shelved?)
  | take_down(Shelved)
  | give_away(Shelved)

pub type OpeningCast = Cast where can_begin(it)

// A retelling keeps that many of the open book's pages, or for another ending, all but the last.
pub type Beginning =
  | afresh(OpeningCast)
  | retold(kept: Int)
  | my_way(kept: Int, wanted: Sense)
  | another_ending

pub spec fn Beginning.is_possible(self, open: Book) -> Bool {
  match self {
    :afresh(_) => true
    :retold(kept) => 1 <= kept < open.pages.size
    :my_way(kept, wanted) => 1 <= kept < open.pages.size and any cast: Cast {
      cast.has(wanted) and every page in open.pages[..kept] { page.suits(cast) }
    }
    :another_ending => another_ending.is_possible(open)
  }
}

// The book is the one that this begins, when the other was open.
pub spec fn Beginning.leads_to(self, book: Book, was: Book) -> Bool {
  match self {
    :afresh(cast) => book.pages == [:rafters] and book.cast == cast and book.pins.is_empty()
    :retold(kept) => book.pages == was.pages[..kept]
      and book.cast == was.cast
      and book.pins == was.pins.filter(pin => book.words().has(pin))
    :my_way(kept, wanted) => book.pages.size == kept + 1
      and book.pages[..kept] == was.pages[..kept]
      and Chapter.all[kept].page_for(book.cast) == book.pages[kept]
      and is_insisted(book.cast, book.pins, was.retold(kept), wanted)
    :another_ending => another_ending.is_retelling(book, was)
  }
}

// The book that the move takes off the shelf.
pub fn ShelfMove.removes(self) -> Shelved? {
  match self {
    :begin(_, _, giving_away) => giving_away
    :take_down(shelved) | :give_away(shelved) => shelved
  }
}

// "Tell it my way" is never offered in vain.
pub proof fn my_way_is_possible(book: Book, refusal: Refusal) {
  require refusal.is_true_of(book) and refusal.pins.is_empty()
  claim Beginning.my_way(refusal.page, refusal.wanted).is_possible(book)
}
