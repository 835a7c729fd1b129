import json { Json }
import ./book { Book }
import ./story { Page }

// All that's kept between visits: the book, where it's open, and the endings of every telling.
pub type Bookmark {
  pub readonly book: Book = Book(),
  pub readonly open_at: Int = 0,
  pub readonly endings: List<Page> = [],
} where 0 <= open_at < book.pages.size
  // Only endings are counted, and each of them once.
  claim every page in @endings { page.is_ending() }
  // allow(slow-guard): There are five endings, so the test stops by the sixth.
  claim every i in 0..@endings.size { not @endings[..i].has(@endings[i]) }

pub Bookmark is Json

pub fn Bookmark.new(take book: Book = Book()) -> Bookmark { Bookmark { book } }

pub fn Bookmark.page(self) -> Page { @book.pages[@open_at] }

pub fn Bookmark.is_at_end(self) -> Bool { @book.is_finished() and @open_at == @book.pages.size - 1 }

// Goes on one page, which is printed if it's the first time there.
pub fn Bookmark.turned(self) -> Bookmark {
  claim result.book.pages[..@book.pages.size] == @book.pages and result.book.cast == @book.cast

  if @is_at_end() { return self }
  var book = copy @book, endings = copy @endings
  if @open_at == book.pages.size - 1 { book.print_next_page() }

  page = book.pages[@open_at + 1]
  if page.is_ending() and not endings.has(page) { endings.push(page) }
  Bookmark { book, open_at: @open_at + 1, endings }
}

pub fn Bookmark.opened_at(self, index: Int) -> Bookmark { Bookmark { ..self, open_at: index } }

pub fn Bookmark.with_book(self, take book: Book) -> Bookmark { Bookmark { ..self, book } }

pub fn Bookmark.with_new_book(self, take book: Book) -> Bookmark {
  Bookmark { book, endings: @endings }
}

// The album never holds more than the story's five endings.
pub proof fn endings_fit_the_album(bookmark: Bookmark) {
  claim bookmark.endings.size <= 5

  pigeonhole(bookmark.endings, page => page, [Page.home_run, :seesaw, :cocoa, :hiding, :fountain])
}
