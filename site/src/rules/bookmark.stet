// The saved type. The page changes it in just two ways: by `make_in` in open_book.stet, which hands
// a move on to `make`, and by `rearrange` in shelf.stet.
import json { Json }
import ./another_ending
import ./book { Book, can_begin }
import ./cast { Cast }
import ./moves { Move, News, Outcome, Step }
import ./reasons { Refusal }
import ./salvage { salvage }
import ./story { Chapter, Page }
import ./words { Sense, Word }

part album, open_book, shelf

// All that's kept between visits: the open book and its place, the endings of every telling, and
// the shelf.
pub type Bookmark {
  pub readonly book: Book = Book(),
  pub readonly open_at: Int = 0,
  pub readonly endings: List<Page> = [],
  // The cast that each ending was last printed with. An older save has endings and no casts.
  casts: Map<Page, Cast> = Map(),
  // The open book's number, and the highest that any book has had.
  pub readonly number: Int = 1,
  begun: Int = 1,
  // The last to be put away comes first.
  pub readonly shelf: List<Shelved> = [],
} where 0 <= open_at < book.pages.size
  // Only endings are counted, and each of them once.
  claim every page in @endings { page.is_ending() }
  // allow(slow-guard): There are five endings, so the test stops by the sixth.
  claim every i in 0..@endings.size { not @endings[..i].has(@endings[i]) }
  claim every ending, cast in @casts { ending.is_given_to(cast) }
  claim @shelf.size <= shelf_size
  // No two books have the same number, and none has one that's still to be given out.
  claim 1 <= @number <= @begun
  claim every shelved in @shelf { shelved.number != @number and shelved.number <= @begun }
  // This isn't `all_distinct`, which is only for proofs and wouldn't be tested as a save is read.
  // allow(slow-guard): A shelf of more than twelve has already been refused.
  claim every i in 0..@shelf.size {
    every j in 0..i { @shelf[j].number != @shelf[i].number }
  }

pub Bookmark is Json

pub fn Bookmark.new(take book: Book = Book()) -> Bookmark { Bookmark { book } }

// Reads a saved bookmark, or else all the parts of it that aren't spoiled.
pub fn Bookmark.read(text: Str) -> Bookmark? {
  json.try_decode<Bookmark>(text) else json.try_decode<Bookmark>(try salvage(text))
}
