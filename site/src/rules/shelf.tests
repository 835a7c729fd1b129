import ./fixtures { as_plain, new_book, numbers, with_shelved }
import ./plain

test "a book comes back with its pages, its cast, its pins in their order, and its place" {
  var bookmark = Bookmark()
  for _ in 0..3 { _ = bookmark.make(:turn_forward) }
  _ = bookmark.make(:choose(:tree, []))
  _ = bookmark.make(:toggle_pin(:seal))
  _ = bookmark.make(:toggle_pin(:bat))
  _ = bookmark.make(:turn_to(1))
  book = copy bookmark.book

  _ = bookmark.rearrange(new_book(bookmark))
  expect bookmark.book == Book() and bookmark.number == 2 and bookmark.open_at == 0
  _ = bookmark.rearrange(:take_down(bookmark.shelf[0]))
  expect bookmark.book == book and book.pins == [:seal, :bat]
  expect bookmark.number == 1 and bookmark.open_at == 1 and bookmark.shelf.is_empty()
}

test "the number of a book that was let go or given away isn't used again" {
  var bookmark = with_shelved(2)
  _ = bookmark.rearrange(:take_down(bookmark.shelf[1]))
  _ = bookmark.rearrange(:give_away(bookmark.shelf[0]))
  _ = bookmark.rearrange(new_book(bookmark))
  expect bookmark.number == 4 and numbers(bookmark) == [1]
}

test "on a full shelf, a book can be taken down, but a new one needs room" {
  var bookmark = with_shelved(12)
  expect not bookmark.needs_room()
  _ = bookmark.make(:turn_forward)
  full = copy bookmark
  expect bookmark.rearrange(new_book(bookmark)) is none and bookmark == full

  _ = bookmark.rearrange(:take_down(bookmark.shelf[7]))
  _ = bookmark.rearrange(new_book(bookmark, giving_away: bookmark.shelf[11]))
  expect bookmark.number == 14 and numbers(bookmark) == [5, 13, 12, 11, 10, 9, 8, 7, 6, 4, 3, 2]
}

test "nothing happens if a book has left its place, or has been changed and put back" {
  var bookmark = with_shelved(2)
  (shown, stale) = (copy bookmark.shelf[0], new_book(bookmark))
  _ = bookmark.rearrange(:take_down(shown))
  if each(false, true) {
    _ = bookmark.make(:turn_forward)
    _ = bookmark.rearrange(new_book(bookmark))
  }

  before = copy bookmark
  moves: List<ShelfMove> = [stale, :take_down(shown), :give_away(shown), new_book(bookmark, shown)]
  for move in moves {
    expect bookmark.rearrange(move) is none and bookmark == before
  }
}

test "a retelling that can't be made costs nothing, not even the book that was to make room" {
  var bookmark = with_shelved(12)
  for _ in 0..3 { _ = bookmark.make(:turn_forward) }
  before = copy bookmark
  beginnings: List<Beginning> = [
    :retold(0), :retold(4), :my_way(0, :jug), :my_way(3, :paper_crane), :another_ending,
  ]
  for beginning in beginnings {
    expect bookmark.rearrange(:begin(13, beginning, before.shelf[0])) is none and bookmark == before
  }
}

test "“Tell it my way” agrees with the plain model, from the book that each cast would print" {
  set_time_limit(2m)
  for at, cast in Cast().variations(Word.all).filter(can_begin) {
    var bookmark = Bookmark(Book(cast))
    for _ in 0..7 { _ = bookmark.make(:turn_forward) }
    for step in [1, 8, 64] { _ = bookmark.make(:toggle_pin(Word.all[at / step % 8])) }
    for wanted in Sense.all { expect_my_way(bookmark, wanted) }
  }
}

fn expect_my_way(take bookmark: Bookmark, wanted: Sense) {
  :refused(refusal) = bookmark.make(:choose(wanted, [])).news else return
  if not refusal.pins.is_empty() { return }

  var expected = as_plain(bookmark.book).first_pages(refusal.page).insisting(wanted)
  expected.pages.push(plain.page_to_print(refusal.page, expected.cast) else panic("there's a page"))
  expect bookmark.rearrange(:begin(1, :my_way(refusal.page, wanted), none)) is some(:switched(_, _))
  expect as_plain(bookmark.book) == expected and bookmark.open_at == refusal.page
}
