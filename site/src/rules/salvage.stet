// Picks out all that's still good in a saved bookmark, so that a spoiled part costs only itself.
import json { Json, RawJson }
import ./book { Book }
import ./bookmark { Shelved, shelf_size }
import ./cast { Cast }
import ./story { Page }

data Parts is Json {
  book: RawJson?,
  open_at: RawJson?,
  endings: RawJson?,
  casts: RawJson?,
  number: RawJson?,
  begun: RawJson?,
  shelf: RawJson?,
}

// This is written as a Bookmark is, so that reading it as one checks that type's rules.
data Salvaged is Json {
  book: Book,
  open_at: Int,
  endings: List<Page>,
  casts: Map<Page, Cast>,
  number: Int,
  begun: Int,
  shelf: List<Shelved>,
}

// Gives the text of a bookmark that has the good parts, or none if there aren't any.
pub fn salvage(text: Str) -> Text? {
  parts = try json.try_decode<Parts>(text)
  open = read_open_book(parts)
  endings = Set.of(read_items<Page>(parts.endings).filter(page => page.is_ending()))
  casts = read_items<(Page, Cast)>(parts.casts).filter(((page, cast)) => page.is_given_to(cast))
  var shelf = read_items<Shelved>(parts.shelf)
  shelf.truncate(min(shelf.size, shelf_size))

  saved_number = read_part<Int>(parts.number)
  seen = [saved_number, read_part<Int>(parts.begun)].filter_map(it => it)
    + shelf.map(shelved => shelved.number)
  var numbers = Numbers { begun: seen.filter(is_believable).max() else 0 }
  if open is none and endings.is_empty() and shelf.is_empty() and numbers.begun == 0 { return none }

  for edit shelved in shelf { shelved.number = numbers.give(shelved.number) }

  // A fresh book takes the place of a spoiled one, but not its number.
  number = numbers.give(if open is none { none } else { saved_number })
  (book, open_at) = open else (Book(), 0)
  json.encode(Salvaged {
    book,
    open_at,
    endings: endings.keys(),
    casts: Map.of(casts, it => it),
    number,
    begun: numbers.begun,
    shelf,
  })
}

fn read_open_book(parts: Parts) -> (Book, Int)? {
  book = try read_part<Book>(parts.book)
  open_at = if parts.open_at is none { 0 } else { try read_part<Int>(parts.open_at) }
  if 0 <= open_at < book.pages.size { (book, open_at) } else { none }
}

fn read_part<T: Json + Owned>(part: RawJson?) -> T? { json.try_decode<T>((try part).text()) }

fn read_items<T: Json + Owned>(part: RawJson?) -> List<T> {
  items = read_part<List<RawJson>>(part) else return []
  items.filter_map(item => json.try_decode<T>(item.text()))
}

data Numbers { begun: Int, given: List<Int> = [] }

// A book whose number is spoiled, or is another book's, is kept under a new one.
fn Numbers.give(edit self, saved: Int?) -> Int {
  if saved is some(number) and is_believable(number) and not @given.has(number) {
    @given.push(number)
    return number
  }

  @begun += 1
  @begun
}

// Counting on from a spoiled number that's huge could leave none for the next book.
fn is_believable(number: Int) -> Bool { 1 <= number <= u32.max_value() }
