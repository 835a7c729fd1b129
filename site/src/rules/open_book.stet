// What a move in the open book does to all that's saved. The moves themselves are in moves.stet.
part of bookmark

pub fn Bookmark.page(self) -> Page { @book.pages[@open_at] }

pub fn Bookmark.is_at_end(self) -> Bool {
  claim result == @page().is_ending()

  @book.is_finished() and @open_at == @book.pages.size - 1
}

// What the page calls. It makes the move if the book that the reader was shown is still open.
pub fn Bookmark.make_in(edit self, shown: Int, move: Move) -> Outcome {
  claim if shown != old @number { identical(self, old self) and result == Outcome {} }

  if shown == @number { @make(move) } else { Outcome {} }
}

// Makes a move in whichever book is open. The page gets here through `make_in`.
pub fn Bookmark.make(edit self, move: Move) -> Outcome {
  spec was = old @book
  spec is_printing =
    move is :turn_forward and old @open_at == was.pages.size - 1 and not was.is_finished()

  // The printed pages stay as they are, and only turning past the last of them adds one.
  claim @book.pages.size == was.pages.size + (if is_printing { 1 } else { 0 })
  claim @book.pages[..was.pages.size] == was.pages

  // Nothing that's done in the open book touches another.
  claim @shelf == old @shelf and @number == old @number and @begun == old @begun

  // A pinned word keeps its meaning, unless the reader says otherwise.
  claim every pin in was.pins {
    move.releases(pin) or @book.cast.sense(pin) == was.cast.sense(pin)
  }

  // No ending is lost, and the only one that's gained is the one that was just turned to.
  claim every page: Page {
    @endings.has(page)
      == ((old @endings).has(page)
        or (move is :turn_forward
          and not old @is_at_end()
          and page == @page()
          and page.is_ending()))
  }

  // Printing an ending puts the book's cast in the album, and nothing else changes a picture there.
  claim every page: Page {
    is_printed = is_printing and page == @page() and page.is_ending()
    @cast_of(page) == if is_printed { was.cast } else { (old self).cast_of(page) }
  }

  // A switch that's refused costs the reader nothing, not even a pin.
  claim if result.news is :refused(_) { @book == was }

  claim if move is :choose(wanted, unpinning) {
    moves.answers(@book, result.news, was, wanted, unpinning)
  }

  claim if move is :toggle_pin(word) {
    @book.cast == was.cast and every other: Word {
      @book.pins.has(other) == (was.pins.has(other) != (other == word))
    }
  }

  claim if move is :turn_forward | :turn_to(_) { @book.cast == was.cast and @book.pins == was.pins }

  // A step records just what the move did, and Undo takes it back if nothing has happened since.
  claim if result.step is some(step) { step.before == was and step.after == @book }
  claim if result.step is some(step) and step.switched is some(word) {
    move is :choose(wanted, _) and wanted.word == word
  }

  claim (result.step is not none) == (move is :choose(_, _) | :toggle_pin(_) and @book != was)
  claim if move is :undo(step) {
    @book == if step.after == was { step.before } else { was }
  }

  claim @open_at == match move {
    :turn_forward if not old @is_at_end() => old @open_at + 1
    :turn_to(index) if 0 <= index < was.pages.size => index
    else => old @open_at
  }

  claim never panics except ["deep recursion"]
  claim terminates

  match move {
    :choose(wanted, unpinning) => return @take_step(moves.choose(@book, wanted, unpinning))
    :toggle_pin(word) => return @take_step(moves.toggle_pin(@book, word))
    :undo(step) => if step.after == @book { @book = step.before }
    :turn_forward => @turn_forward()
    // Something else may just have saved a shorter book, which doesn't have this page.
    :turn_to(index) => if 0 <= index < @book.pages.size { @open_at = index }
  }

  Outcome {}
}

fn Bookmark.take_step(edit self, made: (Step, News)) -> Outcome {
  (step, news) = made
  @book = step.after
  Outcome { news, step: if step.after == step.before { none } else { step } }
}

// Goes on one page, which is printed if it's the first time there.
fn Bookmark.turn_forward(edit self) {
  if @is_at_end() { return }
  is_first_time = @open_at == @book.pages.size - 1
  if is_first_time { @book.print_next_page() }

  @open_at += 1
  page = @page()
  if page.is_ending() { @add_to_album(page, is_first_time) }
}
