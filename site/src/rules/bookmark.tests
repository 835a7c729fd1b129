fn step_of(outcome: Outcome) -> Step { outcome.step else panic("the move changed nothing") }

test "a step is only undone if the book is as the step left it" {
  var bookmark = Bookmark()
  first = step_of(bookmark.make(:choose(:wooden_bat, [])))
  second = step_of(bookmark.make(:toggle_pin(:trunk)))

  // Out of turn, this would change the trunk, which has been pinned since.
  _ = bookmark.make(:undo(first))
  expect bookmark.book.cast.has(:elephant) and bookmark.book.pins == [:trunk]

  for step in [second, first] { _ = bookmark.make(:undo(step)) }
  expect bookmark == Bookmark()
}

test "a step from before a page was printed can't take that page away" {
  var bookmark = Bookmark()
  step = step_of(bookmark.make(:choose(:wooden_bat, [])))
  _ = bookmark.make(:turn_forward)
  _ = bookmark.make(:undo(step))
  expect bookmark.book.pages == [:rafters, :pancakes] and bookmark.book.cast.has(:wooden_bat)
}

test "only a page that has been printed can be turned to" {
  var bookmark = Bookmark()
  _ = bookmark.make(:turn_forward)
  for (index, open_at) in [(2, 1), (-1, 1), (0, 0), (1, 1)] {
    _ = bookmark.make(:turn_to(index))
    expect bookmark.open_at == open_at
  }
}

// Another tab may have put in a pin since the refusal that named these.
test "pins stay in if pulling them out isn't enough" {
  var bookmark = Bookmark()
  for word in [Word.pitcher, :trunk] { _ = bookmark.make(:toggle_pin(word)) }
  outcome = bookmark.make(:choose(:wooden_bat, [:pitcher]))
  expect bookmark.book.pins == [:pitcher, :trunk] and outcome.step is none
  expect outcome.news is :refused(refusal) and refusal.pins == [:pitcher, :trunk]
}

test "an ending with no saved cast is drawn with one that reaches it, in a book of its own" {
  ending = each(Page.all.filter(page => page.is_ending()))
  var bookmark = Bookmark(Book(Bookmark().cast_of(ending)))
  for _ in 0..7 { _ = bookmark.make(:turn_forward) }
  expect bookmark.page() == ending
}

const with_tree = Cast().recast(:tree).recast(:measuring_stick)
const with_paper_crane = Cast().recast(:paper_crane)

// It has found two endings, and is open at the second page of another book, with a pin.
fn well_used() -> Bookmark {
  var bookmark = Bookmark()
  for cast in [with_tree, with_paper_crane] {
    _ = bookmark.rearrange(:begin(bookmark.number, :afresh(cast), none))
    for _ in 0..7 { _ = bookmark.make(:turn_forward) }
  }

  _ = bookmark.rearrange(:begin(bookmark.number, :afresh(Cast()), none))
  moves: List<Move> = [:turn_forward, :toggle_pin(:seal)]
  for move in moves { _ = bookmark.make(move) }
  expect bookmark.cast_of(:hiding) == with_tree and bookmark.cast_of(:cocoa) == with_paper_crane
  bookmark
}

test "a saved cast that can't be read, or doesn't suit its ending, costs only that picture" {
  good = json.encode(with_tree)
  bad: Text = each(
    "null",
    "7",
    `{}`,
    `{"senses":[]}`,
    good.replace("tree", "suitcase"),
    good.replace("tree", "queen"),
    // Nobody can hide in an elephant, nobody would snore, and a queen would have had cocoa.
    good.replace("tree", "elephant"),
    good.replace("furry_bat", "wooden_bat"),
    good.replace("measuring_stick", "queen"),
  )
  var expected = well_used()

  // A book on the shelf has that cast too, and isn't the one that's spoiled.
  text = json.encode(expected).replace("\"hiding\",{good}", "\"hiding\",{bad}")
  _ = expected.casts.swap_remove(:hiding)
  expect Bookmark.read(text) == expected
}

test "if the saved casts aren't a list of endings and casts, the rest is kept" {
  used = well_used()
  bad = each("null", "7", `"x"`, `{"hiding":1}`, "[1]", "[[]]", `[["picnic",1]]`)
  text = json.encode(used).replace(json.encode(used.casts), bad)
  expect Bookmark.read(text) == Bookmark { ..used, casts: Map() }
}

test "the album's pictures outlast a saved book that can't be opened" {
  used = well_used()
  opened = Bookmark.read(json.encode(used).replace("runaway", "picnic")) else panic("all was lost")
  expect opened.book == Book() and opened.endings == [:hiding, :cocoa]
  expect opened.casts == used.casts
}
