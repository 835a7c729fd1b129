import ./fixtures { as_plain }
import ./plain { PlainBook }
import ./shelf { pins_against_another_ending }

test "the next page follows from the cast, and then stays as it was printed" {
  var untouched = Book()
  untouched.print_next_page()
  expect untouched.pages == [:rafters, :runaway]

  var book = Book()
  book.switch(:wooden_bat)
  book.print_next_page()
  book.switch(:furry_bat)
  expect book.pages == [:rafters, :pancakes]
  expect book.cast == Cast().recast(:elephant).recast(:sea_seal)
  expect book.words() == [:bat, :pitcher, :trunk, :seal]
}

test "a pin makes a switch impossible until it's pulled out" {
  var book = Book()
  book.toggle_pin(:trunk)
  expect book.switch(:wooden_bat) fails Impossible {}
  book.toggle_pin(:trunk)
  book.switch(:wooden_bat)
  expect book.cast.has(:elephant)
}

test "a tap passes over a sense that's impossible" {
  var book = Book(Cast().recast(:tower_crane))
  book.print_next_page()
  expect book.next_sense(:crane) == :paper_crane

  // Now the crane has lifted the pitcher, which a paper one couldn't.
  book.print_next_page()
  expect book.next_sense(:crane) == :bird_crane
}

test "every cast that can begin the story has a page in every chapter" {
  for cast in Cast().variations(Word.all).filter(can_begin) {
    expect Chapter.all.all(chapter => chapter.page_for(cast) is not none)
  }
}

// Follows every way that the story can go on from a chapter, given the casts that are still
// possible.
fn expect_room_to_play(chapter: Chapter, casts: [Cast]) {
  if chapter == :garden { return }
  newest = Word.all[min(2 + Int(chapter), Word.all.size - 1)]
  for page in Set.of(casts.filter_map(cast => chapter.page_for(cast))) {
    left = casts.filter(cast => page.suits(cast))
    for word in [Word.bat, newest] { expect Set.of(left.map(cast => cast.sense(word))).size >= 2 }

    expect_room_to_play(Chapter.all[Int(chapter) + 1], left)
  }
}

// A book in which everything is stuck would keep the rules, and be no fun.
test "until the last page, the story never fixes the bat or the newest word" {
  expect_room_to_play(:barn, Cast().variations(Word.all))
}

test "a tap goes round the senses, and asks for the next even if none is possible" {
  var book = Book()
  for expected in [Sense.elephant, :tree, :chest] {
    expect book.next_sense(:trunk) == expected
    book.switch(expected)
  }

  // With a pinned ballplayer, only an elephant can pour.
  book.switch(:ballplayer)
  book.toggle_pin(:pitcher)
  expect book.next_sense(:trunk) == :tree
}

fn finished(take book: Book) -> Book {
  while not book.is_finished() { book.print_next_page() }
  book
}

test "steering from an ending goes round a pin, and changes nothing if there's no way round" {
  var book = finished(Book(Cast().recast(:computer_mouse))).retold(7)
  var free = copy book
  expect free.steer_from(:cocoa)
  expect free.cast == book.cast.recast(:elephant).recast(:sports_fan).recast(:measuring_stick)

  book.toggle_pin(:ruler)
  var pinned = copy book
  expect pinned.steer_from(:cocoa) and pinned.pins == [:ruler]
  expect pinned.cast
    == book.cast.recast(:wooden_bat).recast(:ballplayer).recast(:elephant).recast(:tower_crane)

  book.toggle_pin(:bat)
  before = copy book
  expect not book.steer_from(:cocoa) and book == before
}

test "steering from an ending agrees with the plain model, from the book that each cast would print" {
  set_time_limit(2m)
  for at, cast in Cast().variations(Word.all).filter(can_begin) {
    var book = finished(Book(cast))
    expect expect_steering(book)

    // A switch on the last page may leave a cast that would be given another ending.
    book.switch(book.next_sense(Word.all[at % 8])) catch _ {}
    expect expect_steering(book)

    for step in [1, 8, 64] {
      book.toggle_pin(Word.all[at / step % 8])
      _ = expect_steering(book)
    }
  }
}

// Gives whether there was another ending.
fn expect_steering(book: Book) -> Bool {
  was = as_plain(book)
  expected = was.cast_for_another_ending()
  var retold = book.retold(7)
  expect retold.steer_from(book.pages[7]) == (expected is not none)
  expect as_plain(retold)
    == PlainBook { ..was, pages: was.pages[..7], cast: expected else was.cast }
  expect pins_against_another_ending(book)
    == if expected is none { some(was.pins_against_another_ending()) } else { none }
  expected is not none
}
