import ./book { can_begin }
import ./fixtures { as_plain }
import ./plain { PlainBook }

fn finished(take book: Book) -> Book {
  while not book.is_finished() { book.print_next_page() }
  book
}

test "another ending goes round a pin, and there's none if there's no way round" {
  var book = finished(Book(Cast().recast(:computer_mouse)))
  expect book.last_page() == :cocoa
  (free, _) = try retell(book)
  expect free.cast == book.cast.recast(:elephant).recast(:sports_fan).recast(:measuring_stick)

  book.toggle_pin(:ruler)
  (pinned, _) = try retell(book)
  expect pinned.pins == [:ruler]
  expect pinned.cast
    == book.cast.recast(:wooden_bat).recast(:ballplayer).recast(:elephant).recast(:tower_crane)

  book.toggle_pin(:bat)
  expect retell(book) is none
}

test "another ending agrees with the plain model, from the book that each cast would print" {
  set_time_limit(2m)
  for at, cast in Cast().variations(Word.all).filter(can_begin) {
    var book = finished(Book(cast))
    expect expect_to_agree(book)

    // A switch on the last page may leave a cast that would be given another ending.
    book.switch(book.next_sense(Word.all[at % 8])) catch _ {}
    expect expect_to_agree(book)

    for step in [1, 8, 64] {
      book.toggle_pin(Word.all[at / step % 8])
      _ = expect_to_agree(book)
    }
  }
}

// Gives whether there was another ending.
fn expect_to_agree(book: Book) -> Bool {
  was = as_plain(book)
  cast = was.cast_for_another_ending() else {
    expect retell(book) is none and verdict(book) == :blocked(was.pins_against_another_ending())
    return false
  }

  (retold, _) = retell(book) else panic("the model found another ending")
  expect as_plain(retold) == PlainBook { ..was, pages: was.pages[..plain.ending_index], cast }
  expect verdict(book) == :allowed
  true
}
