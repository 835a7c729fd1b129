import ./book { can_begin }

test "flips are listed in the order that one upsets the next" {
  var book = Book()
  book.print_next_page()
  book.switch(:sea_seal)
  expect flips(Cast(), :sea_seal, book) == [
    Flip { sense: :ballplayer, need: :bigger(:pitcher, :seal), page: 1 },
    Flip { sense: :wooden_bat, need: :just_one(:bat, :pitcher, :snore), page: 0 },
    Flip { sense: :elephant, need: :either(:pitcher, :trunk, :pour), page: 0 },
  ]
}

test "a refusal names only the pins that are in the way" {
  var book = Book()
  book.print_next_page()
  for word in [Word.seal, Word.trunk] { book.toggle_pin(word) }
  expect refusal(book, :wooden_bat)
    == Refusal { wanted: :wooden_bat, sentence: book.sentences()[2], page: 0, pins: [:trunk] }
}

test "a refusal names every pin that has to come out" {
  var book = Book()
  book.print_next_page()
  for word in [Word.trunk, :seal, :bat] { book.toggle_pin(word) }
  expect refusal(book, :sea_seal)
    == Refusal { wanted: :sea_seal, sentence: book.sentences()[5], page: 1, pins: [:trunk, :bat] }
}

test "where pulling out either of two pins would do, only the newer is named" {
  // One of the two has to row, and neither an electric fan nor a jug can.
  rowing = Sentence { text: "One rows.", needs: [:either(:fan, :pitcher, :row)] }
  (older, newer) = each((Word.fan, Word.pitcher), (Word.pitcher, Word.fan))
  expect pins_in_the_way(Switch { from: Cast(), wanted: :tree, pins: [older, newer] }, [rowing])
    == [newer]
}

test "a refusal names no pins if the sentence is enough by itself" {
  var book = Book()
  for _ in 0..2 { book.print_next_page() }
  book.toggle_pin(:pitcher)
  expect refusal(book, :paper_crane)
    == Refusal { wanted: :paper_crane, sentence: book.sentences()[7], page: 2, pins: [] }
}

type Move = choose(Sense) | pin(Word) | turn

test "every word that changes is accounted for, once" (moves: List<Move>) {
  var book = Book()
  for move in moves {
    match move {
      :pin(word) => book.toggle_pin(word)
      :turn => if not book.is_finished() { book.print_next_page() }
      :choose(wanted) => {
        before = copy book.cast
        book.switch(wanted) catch _ { continue }
        followers =
          Word.all.filter(word => word != wanted.word and not before.has(book.cast.sense(word)))
        listed = flips(before, wanted, book).map(flip => flip.sense.word)
        expect listed.sorted_by(word => Int(word)) == followers
      }
    }
  }
}

// Each book is read to the end, and on every page each sense of a word that's been met is tried.
test "each reason is on its page, was upset before the flip, and needs that flip" {
  set_time_limit(2m)
  var book = Book(each(Cast().variations(Word.all).filter(can_begin)))
  loop {
    for wanted in book.words().flat_map(word => book.cast.sense(word).alternatives()) {
      var after = copy book
      after.switch(wanted) catch _ { continue }
      expect_true_reasons(book.cast, wanted, after)
    }

    if book.is_finished() { break }
    book.print_next_page()
  }
}

fn expect_true_reasons(before: Cast, wanted: Sense, after: Book) {
  var so_far = before.recast(wanted)
  for Flip { sense, need, page } in flips(before, wanted, after) {
    expect after.pages[page].sentences().any(sentence => sentence.needs.has(need))
    expect not need.is_met(so_far)
    so_far = so_far.recast(sense)
    expect need.is_met(so_far) and not need.is_met(after.cast.recast(before.sense(sense.word)))
  }

  expect so_far == after.cast
}

test "where a switch upsets two pages, the earlier page's flips come first" {
  var book = Book(Cast().recast(:elephant).recast(:sea_seal))
  book.print_next_page()
  before = copy book.cast
  book.switch(:wooden_bat)
  expect flips(before, :wooden_bat, book).map(flip => (flip.sense, flip.page))
    == [(:ballplayer, 0), (:wax_seal, 1)]
}
