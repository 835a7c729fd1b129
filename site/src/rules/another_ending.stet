// "Try another ending" copies a finished book without its ending, and changes as few meanings as it
// takes for Next to print a different one. It never changes a pinned word, so pins can stop it.
import ./book { Book }
import ./bookmark { Bookmark, Shelved }
import ./cast { Cast, is_in_order }
import ./moves { News }
import ./story { Chapter, pages_before_ending }
import ./words { Sense, Word }

// The cast suits the pages that the copy keeps, and is given some other ending than the book's.
spec fn ends_differently(book: Book, cast: Cast) -> Bool {
  every page in book.pages[..pages_before_ending] { page.suits(cast) }
    and Chapter.garden.page_for(cast) is some(ending)
    and ending != book.last_page()
}

// A cast is an answer if it ends the book differently, and leaves these pinned words alone.
spec fn is_answer(book: Book, cast: Cast, pins: [Word]) -> Bool {
  every pin in pins { cast.sense(pin) == book.cast.sense(pin) } and ends_differently(book, cast)
}

pub spec fn is_possible(book: Book) -> Bool {
  book.pages.size == Chapter.all.size and any cast: Cast { is_answer(book, cast, book.pins) }
}

// No answer changes fewer words than this one, and any that changes as few comes after it.
spec fn is_nearest(book: Book, best: Cast) -> Bool {
  is_answer(book, best, book.pins) and every cast: Cast {
    if is_answer(book, cast, book.pins) and cast != best {
      book.cast.distance(best) < book.cast.distance(cast)
        or (book.cast.distance(best) == book.cast.distance(cast) and best.comes_before(cast))
    }
  }
}

// The copy has every page but the ending, every pin, and the nearest answer for its cast.
pub spec fn is_retelling(retold: Book, book: Book) -> Bool {
  retold.pages == book.pages[..pages_before_ending]
    and retold.pins == book.pins
    and is_nearest(book, retold.cast)
}

// The news has just the meanings that changed, in the order of the cards.
pub spec fn lists_changes(news: News, cast: Cast, was: Cast) -> Bool {
  match news {
    :another_ending(changed) => cast != was
      and every sense: Sense {
        changed.has(sense) == (cast.has(sense) and not was.has(sense))
      }
      and every i in 0..changed.size {
        every j in 0..i { Int(changed[j].word) < Int(changed[i].word) }
      }
    :quiet => cast == was
    :switched(_, _) | :refused(_) | :pinned(_) | :no_other_ending(_) => false
  }
}

// Gives the copy and what to say about it, or none if there's no other ending.
pub fn retell(book: Book) -> (Book, News)? {
  require book.is_finished()
  claim (result is not none) == is_possible(book)
  claim if result is some((retold, news)) {
    is_retelling(retold, book) and lists_changes(news, retold.cast, book.cast)
  }

  cast = try answers(book, book.pins).min_by(it => book.cast.distance(it))
  changed = Word.all.map(word => cast.sense(word)).filter(sense => not book.cast.has(sense))
  news: News = if changed.is_empty() { :quiet } else { :another_ending(changed) }
  (book.retold(pages_before_ending).with_cast(cast), news)
}

fn answers(book: Book, pins: [Word]) -> List<Cast> {
  require book.is_finished()
  claim every cast: Cast { result.has(cast) == is_answer(book, cast, pins) }
  claim is_in_order(result)

  free = Word.all.filter(word => not pins.has(word))
  prove every word: Word { free.has(word) == not pins.has(word) }

  // A cast that suits the first page is given some ending.
  kept = book.pages[..pages_before_ending]
  prove kept[0] == :rafters
  book.cast.variations(free).filter(cast => {
    kept.all(page => page.suits(cast)) and Chapter.garden.page_for(cast) != book.last_page()
  })
}

// What pressing the button comes to, before anything is asked.
pub type Verdict =
  | allowed
  // Pulling out these pins would allow it.
  | blocked(pins: List<Word>)
  // No unpinning would help.
  | hopeless

// The cast would be an answer with these pins, less those that are pulled out.
spec fn is_answer_without(book: Book, cast: Cast, pins: [Word], pulled: [Word]) -> Bool {
  ends_differently(book, cast)
    and every pin in pins { pulled.has(pin) or cast.sense(pin) == book.cast.sense(pin) }
}

// Pulling out these pins allows another ending. Sparing any one of them doesn't, even if every
// newer pin comes out in its place.
spec fn are_to_blame(book: Book, named: [Word]) -> Bool {
  are_pins = every pin in named { book.pins.has(pin) }
  are_enough = any cast: Cast { is_answer_without(book, cast, book.pins, named) }
  are_needed = every at, pin in book.pins { not named.has(pin) or is_to_blame(book, at, named) }

  are_pins and are_enough and are_needed
}

// This pin and the older ones that aren't pulled out leave no other ending.
spec fn is_to_blame(book: Book, at: Int, pulled: [Word]) -> Bool {
  every cast: Cast {
    if is_answer_without(book, cast, book.pins[..at], pulled) {
      cast.sense(book.pins[at]) != book.cast.sense(book.pins[at])
    }
  }
}

// Pulls out every pin, and puts them back from the oldest, to see which won't go back.
pub fn verdict(book: Book) -> Verdict {
  require book.is_finished()
  claim (result is :allowed) == is_possible(book)
  claim (result is :hopeless) == every cast: Cast { not ends_differently(book, cast) }
  claim if result is :blocked(named) { are_to_blame(book, named) }

  var left = answers(book, [])
  if left.is_empty() { return :hopeless }

  var named = List<Word>()
  for at, pin in book.pins {
    invariant left.size > 0 and every word in named { book.pins[..at].has(word) }
    invariant every cast: Cast {
      left.has(cast) == is_answer_without(book, cast, book.pins[..at], named)
    }

    invariant named.is_empty() or not is_possible(book)
    invariant every i in 0..at { not named.has(book.pins[i]) or is_to_blame(book, i, named) }

    kept = left.filter(cast => cast.sense(pin) == book.cast.sense(pin))
    if kept.is_empty() { named.push(pin) } else { left = kept }
  }

  prove is_answer_without(book, left[0], book.pins, named)
  if named.is_empty() { :allowed } else { :blocked(named) }
}

// Whenever a copy is made, pressing Next straight away prints another ending.
pub proof fn next_prints_another_ending(was: Bookmark, giving_away: Shelved?) {
  claim if after_yes_and_next(was, giving_away) is some(after) {
    after.page().is_ending() and after.page() != was.book.pages[pages_before_ending]
  }
}

// The page never calls this. It's here for the proof above, whose claim can't edit a bookmark.
fn after_yes_and_next(was: Bookmark, giving_away: Shelved?) -> Bookmark? {
  var after = copy was
  _ = try after.rearrange(:begin(was.number, :another_ending, giving_away))
  _ = after.make(:turn_forward)
  after
}
