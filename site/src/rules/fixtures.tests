// Books and bookmarks for tests to start from, and ways to read them back.
import ./book { Book }
import ./bookmark { Bookmark, ShelfMove, Shelved }
import ./cast { Cast }
import ./plain { PlainBook }
import ./words { Word }

pub fn new_book(bookmark: Bookmark, giving_away: Shelved? = none) -> ShelfMove {
  :begin(bookmark.number, :afresh(Cast()), giving_away)
}

// That many books of two pages have been put away, and the next is open at its first page.
pub fn with_shelved(count: Int) -> Bookmark {
  var bookmark = Bookmark()
  for _ in 0..count {
    _ = bookmark.make(:turn_forward)
    _ = bookmark.rearrange(new_book(bookmark))
  }

  bookmark
}

pub fn numbers(bookmark: Bookmark) -> List<Int> { bookmark.shelf.map(shelved => shelved.number) }

pub fn as_plain(book: Book) -> PlainBook {
  PlainBook {
    pages: book.pages,
    cast: Word.all.map(word => book.cast.sense(word)),
    pins: book.pins,
  }
}
