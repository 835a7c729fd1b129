import ./bookmark { Bookmark }
import ./fixtures { numbers, with_shelved }

// Book 4 is finished and open, 3 and 1 are on the shelf, and 2 and 5 have gone.
fn well_stocked() -> Bookmark {
  var bookmark = with_shelved(3)
  for _ in 0..7 { _ = bookmark.make(:turn_forward) }
  _ = bookmark.rearrange(:begin(4, :afresh(Cast()), bookmark.shelf[1]))
  _ = bookmark.rearrange(:take_down(bookmark.shelf[0]))
  expect bookmark.number == 4 and numbers(bookmark) == [3, 1]
  bookmark
}

fn opened(text: Str) -> Bookmark { Bookmark.read(text) else panic("all was lost") }

fn next_number(take bookmark: Bookmark) -> Int {
  _ = bookmark.rearrange(:begin(bookmark.number, :afresh(Cast()), none))
  bookmark.number
}

// The JSON with each of its names and numbers spoiled in turn, and with the whole of it spoiled.
fn spoilings(good: Str) -> List<Text> {
  parts: List<Text> = good.split('"').list().map(part => copy part)
  var found: List<Text> = ["null", "7", "[]", `"x"`, good.replace(`"open_at":1`, `"open_at":2`)]
  for at in 1..parts.size by 2 {
    var spoiled = copy parts
    spoiled[at] = "picnic"
    found.push(spoiled.join("\""))
  }

  found.filter(text => text != good)
}

test "a spoiled book on the shelf costs only itself" {
  good = well_stocked()
  at = each(0, 1)
  entry = json.encode(good.shelf[at])
  var expected = copy good
  _ = expected.rearrange(:give_away(good.shelf[at]))
  for bad in spoilings(entry) + [entry.replace(`,"runaway"`, "")] {
    expect opened(json.encode(good).replace(entry, bad)) == expected
  }
}

test "a spoiled open book costs only itself, and the fresh one has a new number" {
  good = well_stocked()
  book = json.encode(good.book)
  for bad in spoilings(book) {
    left = opened(json.encode(good).replace(book, bad))
    expect left.book == Book() and left.number == 6 and next_number(left) == 7
    expect left.shelf == good.shelf and left.endings == [:cocoa]
  }
}

test "a number isn't used again even if its book was all that there was" {
  var bookmark = Bookmark()
  _ = bookmark.make(:turn_forward)
  expect opened(json.encode(bookmark).replace("runaway", "picnic")).number == 2
}

test "a spoiled number or album costs no book" {
  (was, now, open, shelved, next) = each(
    (`"number":4`, `"number":"four"`, 6, [3, 1], 7),
    (`"number":4`, `"number":3`, 6, [3, 1], 7),
    (`"number":1`, `"number":3`, 4, [3, 6], 7),
    (`"number":1`, `"number":9223372036854775807`, 4, [3, 6], 7),
    (`"begun":5`, `"begun":-1`, 4, [3, 1], 5),
    (`"endings":["cocoa"]`, `"endings":7`, 4, [3, 1], 6),
  )
  good = well_stocked()
  left = opened(json.encode(good).replace(was, now))
  expect left.book == good.book and left.shelf.map(it => it.book) == good.shelf.map(it => it.book)
  expect left.number == open and numbers(left) == shelved and next_number(left) == next
}

test "a shelf that isn't a list costs only the shelf, and one that's too long keeps twelve" {
  good = with_shelved(12)
  shelf = json.encode(good.shelf)
  left = opened(json.encode(good).replace(shelf, "7"))
  expect left.shelf.is_empty() and left.number == 13

  longer = json.encode(good.shelf + [Shelved { ..good.shelf[0], number: 99 }])
  expect opened(json.encode(good).replace(shelf, longer)) == good
}
