fn step_of(outcome: Outcome) -> Step { outcome.step else panic("the move changed nothing") }

test "a step is only undone if the book is as the step left it" {
  var bookmark = Bookmark()
  first = step_of(bookmark.make(:choose(:wooden_bat, [])))
  second = step_of(bookmark.make(:toggle_pin(:trunk)))

  // Out of turn, this would change the trunk, which has been pinned since.
  _ = bookmark.make(:undo(first))
  expect bookmark.book.cast.has(:elephant) and bookmark.book.pins == [:trunk]

  for step in [second, first] { _ = bookmark.make(:undo(step)) }
  expect bookmark == Bookmark()
}

test "a step from before a page was printed can't take that page away" {
  var bookmark = Bookmark()
  step = step_of(bookmark.make(:choose(:wooden_bat, [])))
  _ = bookmark.make(:turn_forward)
  _ = bookmark.make(:undo(step))
  expect bookmark.book.pages == [:rafters, :pancakes] and bookmark.book.cast.has(:wooden_bat)
}

test "only a page that has been printed can be turned to" {
  var bookmark = Bookmark()
  _ = bookmark.make(:turn_forward)
  for (index, open_at) in [(2, 1), (-1, 1), (0, 0), (1, 1)] {
    _ = bookmark.make(:turn_to(index))
    expect bookmark.open_at == open_at
  }
}

// Another tab may have put in a pin since the refusal that named these.
test "pins stay in if pulling them out isn't enough" {
  var bookmark = Bookmark()
  for word in [Word.pitcher, :trunk] { _ = bookmark.make(:toggle_pin(word)) }
  outcome = bookmark.make(:choose(:wooden_bat, [:pitcher]))
  expect bookmark.book.pins == [:pitcher, :trunk] and outcome.step is none
  expect outcome.news is :refused(refusal) and refusal.pins == [:pitcher, :trunk]
}
