test "the next page follows from the cast, and then stays as it was printed" {
  var untouched = Book()
  untouched.print_next_page()
  expect untouched.pages == [:rafters, :runaway]

  var book = Book()
  book.switch(:wooden_bat)
  book.print_next_page()
  book.switch(:furry_bat)
  expect book.pages == [:rafters, :pancakes]
  expect book.cast == Cast().recast(:elephant).recast(:sea_seal)
  expect book.words() == [:bat, :pitcher, :trunk, :seal]
}

test "a pin makes a switch impossible until it's pulled out" {
  var book = Book()
  book.toggle_pin(:trunk)
  expect book.switch(:wooden_bat) fails Impossible {}
  book.toggle_pin(:trunk)
  book.switch(:wooden_bat)
  expect book.cast.has(:elephant)
}

test "a tap passes over a sense that's impossible" {
  var book = Book(Cast().recast(:tower_crane))
  book.print_next_page()
  expect book.next_sense(:crane) == :paper_crane

  // Now the crane has lifted the pitcher, which a paper one couldn't.
  book.print_next_page()
  expect book.next_sense(:crane) == :bird_crane
}

test "every cast that can begin the story has a page in every chapter" {
  for cast in Cast().variations(Word.all).filter(can_begin) {
    expect Chapter.all.all(chapter => chapter.page_for(cast) is not none)
  }
}

// Follows every way that the story can go on from a chapter, given the casts that are still
// possible.
fn expect_room_to_play(chapter: Chapter, casts: [Cast]) {
  if chapter == :garden { return }
  newest = Word.all[min(2 + Int(chapter), Word.all.size - 1)]
  for page in Set.of(casts.filter_map(cast => chapter.page_for(cast))) {
    left = casts.filter(cast => page.suits(cast))
    for word in [Word.bat, newest] { expect Set.of(left.map(cast => cast.sense(word))).size >= 2 }

    expect_room_to_play(Chapter.all[Int(chapter) + 1], left)
  }
}

// A book in which everything is stuck would keep the rules, and be no fun.
test "until the last page, the story never fixes the bat or the newest word" {
  expect_room_to_play(:barn, Cast().variations(Word.all))
}

test "a tap goes round the senses, and asks for the next even if none is possible" {
  var book = Book()
  for expected in [Sense.elephant, :tree, :chest] {
    expect book.next_sense(:trunk) == expected
    book.switch(expected)
  }

  // With a pinned ballplayer, only an elephant can pour.
  book.switch(:ballplayer)
  book.toggle_pin(:pitcher)
  expect book.next_sense(:trunk) == :tree
}
