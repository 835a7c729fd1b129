// The books that have been put away, and the moves that take a book to or from the shelf.
import json { Json }
import ./book { Book, can_begin }
import ./cast { Cast }
import ./story { Page }
import ./words { Sense }

pub const shelf_size = 12

// A book as it was put away. One that has only its first page never is.
pub data Shelved { number: Int, book: Book, open_at: Int }
  where number >= 1 and book.pages.size >= 2 and 0 <= open_at < book.pages.size

pub Shelved is Json

pub fn Shelved.cover(self) -> Page { @book.pages[@book.pages.size - 1] }

// Each move names the books that the reader was shown, since another tab may have moved them. The
// open one is named by its number, and a shelved one by all that it holds.
pub type ShelfMove =
  | begin(shown: Int, beginning: Beginning, giving_away: Shelved?)
  | take_down(Shelved)
  | give_away(Shelved)

pub type OpeningCast = Cast where can_begin(it)

// A retelling keeps that many of the open book's pages.
pub type Beginning = afresh(OpeningCast) | retold(kept: Int) | my_way(kept: Int, wanted: Sense)

// The book that the move takes off the shelf.
pub fn ShelfMove.removes(self) -> Shelved? {
  match self {
    :begin(_, _, giving_away) => giving_away
    :take_down(shelved) | :give_away(shelved) => shelved
  }
}
