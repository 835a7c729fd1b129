test "an ending with no saved cast is drawn with one that reaches it, in a book of its own" {
  ending = each(Page.all.filter(page => page.is_ending()))
  var bookmark = Bookmark(Book(try Bookmark().cast_of(ending)))
  for _ in 0..7 { _ = bookmark.make(:turn_forward) }
  expect bookmark.page() == ending
}

const with_tree = Cast().recast(:tree).recast(:measuring_stick)
const with_paper_crane = Cast().recast(:paper_crane)

// It has found two endings, and is open at the second page of another book, with a pin.
fn well_used() -> Bookmark {
  var bookmark = Bookmark()
  for cast in [with_tree, with_paper_crane] {
    _ = bookmark.rearrange(:begin(bookmark.number, :afresh(cast), none))
    for _ in 0..7 { _ = bookmark.make(:turn_forward) }
  }

  _ = bookmark.rearrange(:begin(bookmark.number, :afresh(Cast()), none))
  moves: List<Move> = [:turn_forward, :toggle_pin(:seal)]
  for move in moves { _ = bookmark.make(move) }
  expect bookmark.cast_of(:hiding) == with_tree and bookmark.cast_of(:cocoa) == with_paper_crane
  bookmark
}

test "a saved cast that can't be read, or doesn't suit its ending, costs only that picture" {
  good = json.encode(with_tree)
  bad: Text = each(
    "null",
    "7",
    `{}`,
    `{"senses":[]}`,
    good.replace("tree", "suitcase"),
    good.replace("tree", "queen"),
    // Nobody can hide in an elephant, nobody would snore, and a queen would have had cocoa.
    good.replace("tree", "elephant"),
    good.replace("furry_bat", "wooden_bat"),
    good.replace("measuring_stick", "queen"),
  )
  var expected = well_used()

  // A book on the shelf has that cast too, and isn't the one that's spoiled.
  text = json.encode(expected).replace("\"hiding\",{good}", "\"hiding\",{bad}")
  _ = expected.casts.swap_remove(:hiding)
  expect Bookmark.read(text) == expected
}

test "if the saved casts aren't a list of endings and casts, the rest is kept" {
  used = well_used()
  bad = each("null", "7", `"x"`, `{"hiding":1}`, "[1]", "[[]]", `[["picnic",1]]`)
  text = json.encode(used).replace(json.encode(used.casts), bad)
  expect Bookmark.read(text) == Bookmark { ..used, casts: Map() }
}

test "the album's pictures outlast a saved book that can't be opened" {
  used = well_used()
  opened = Bookmark.read(json.encode(used).replace("runaway", "picnic")) else panic("all was lost")
  expect opened.book == Book() and opened.endings == [:hiding, :cocoa]
  expect opened.casts == used.casts
}
