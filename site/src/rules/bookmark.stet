import json { Json }
import ./book { Book }
import ./story { Page }

// All that's kept between visits: the book, where it's open, and the endings of every telling.
pub data Bookmark { book: Book = Book(), open_at: Int = 0, endings: List<Page> = [] }
  where 0 <= open_at < book.pages.size

pub Bookmark is Json

pub fn Bookmark.page(self) -> Page { @book.pages[@open_at] }

pub fn Bookmark.is_at_end(self) -> Bool { @book.is_finished() and @open_at == @book.pages.size - 1 }

// Goes on one page, which is printed if it's the first time there.
pub fn Bookmark.turned(self) -> Bookmark {
  claim result.book.pages[..@book.pages.size] == @book.pages and result.book.cast == @book.cast

  if @is_at_end() { return self }
  var book = copy @book, endings = copy @endings
  if @open_at == book.pages.size - 1 { book.print_next_page() }

  page = book.pages[@open_at + 1]
  if page.is_ending() and not endings.has(page) { endings.push(page) }
  Bookmark { book, open_at: @open_at + 1, endings }
}
