// All that a reader can do within a book, and what comes of it.
import ./book { Book }
import ./cast { Cast }
import ./reasons { Flip, Refusal, works_without }
import ./switching { Switch }
import ./words { Sense, Word }

pub type Move =
  | choose(wanted: Sense, unpinning: List<Word>)
  | toggle_pin(Word)
  | undo(Step)
  | turn_forward
  | turn_to(Int)

// Whether making this move is the reader's own decision to let the word change, pin or no pin.
pub spec fn Move.releases(self, word: Word) -> Bool {
  match self {
    :choose(wanted, unpinning) => wanted.word == word or unpinning.has(word)
    :undo(step) => step.switched == word
    :toggle_pin(_) | :turn_forward | :turn_to(_) => false
  }
}

// A change that Undo can take back. `switched` is the word that the reader chose a sense for.
pub type Step { pub readonly before: Book, pub readonly after: Book, pub readonly switched: Word? }
  // Taking it back can't change a printed page, or any other word that it left pinned.
  claim @before.pages == @after.pages
  claim every pin in @after.pins {
    @switched == pin or @before.cast.sense(pin) == @after.cast.sense(pin)
  }

// What to tell the reader about their last move.
pub type News =
  | quiet
  | switched(wanted: Sense, flips: List<Flip>)
  | refused(Refusal)
  | pinned(Word)
  // The meanings that changed for the sake of another ending, in the order of the cards.
  | another_ending(changed: List<Sense>)
  // "Try another ending" was refused, and these pins are to blame, if any are.
  | no_other_ending(pins: List<Word>)

// There's a step if a switch or a pin changed the book.
pub data Outcome { news: News = :quiet, step: Step? = none }

pub fn toggle_pin(book: Book, word: Word) -> (Step, News) {
  claim result.0.before == book and result.0.switched is none and result.0.after.cast == book.cast
  claim every other: Word {
    result.0.after.pins.has(other) == (book.pins.has(other) != (other == word))
  }

  var after = copy book
  after.toggle_pin(word)
  news: News = if after.pins.has(word) { :pinned(word) } else { :quiet }
  (Step { before: book, after, switched: none }, news)
}

// The book and the news are what the rules ask for, when a sense is wanted from the book as it was,
// with some of its pins pulled out.
pub spec fn answers(book: Book, news: News, was: Book, wanted: Sense, unpinning: [Word]) -> Bool {
  asked = Switch { from: was.cast, wanted, pins: was.pins }
  printed = was.sentences()
  match news {
    :switched(sense, _) => sense == wanted
      and Switch { ..asked, pins: book.pins }.is_nearest(book.cast, printed)
      and every word: Word {
        book.pins.has(word) == (was.pins.has(word) and not unpinning.has(word))
      }
    :refused(refusal) => book == was
      and refusal.wanted == wanted
      and refusal.is_true_of(was)
      and every cast: Cast { not works_without(unpinning, cast, asked, printed) }
    :quiet | :pinned(_) | :another_ending(_) | :no_other_ending(_) => false
  }
}

// Pulls out some pins and makes a switch, or else does neither.
pub fn choose(book: Book, wanted: Sense, unpinning: [Word]) -> (Step, News) {
  claim result.0.before == book and result.0.switched == wanted.word
  claim answers(result.0.after, result.1, book, wanted, unpinning)
  claim if result.1 is :refused(refusal) { not refusal.pins.has(wanted.word) }

  var after = copy book
  after.unpin(unpinning)
  after.switch(wanted) catch _ {
    unchanged = Step { before: book, after: book, switched: wanted.word }
    return (unchanged, :refused(reasons.refusal(book, wanted)))
  }

  news = News.switched(wanted, reasons.flips(book.cast, wanted, after))
  (Step { before: book, after, switched: wanted.word }, news)
}

// The switch has been made as nearly as it can be, and the only pins that have come out are ones
// that were in its way.
pub spec fn is_insisted(cast: Cast, pins: [Word], was: Book, wanted: Sense) -> Bool {
  Switch { from: was.cast, wanted, pins }.is_nearest(cast, was.sentences())
    and every pin in pins { was.pins.has(pin) }
    and every pin in was.pins { pins.has(pin) or cast.sense(pin) != was.cast.sense(pin) }
    and (pins.has(wanted.word) == was.pins.has(wanted.word))
}

// Makes a switch as a tap and then "Unpin and try again" would, or gives none if they wouldn't.
pub fn insist(book: Book, wanted: Sense) -> (Book, News)? {
  claim (result is none) == every cast: Cast {
    not (cast.has(wanted) and every page in book.pages { page.suits(cast) })
  }

  claim if result is some((after, news)) {
    after.pages == book.pages
      and is_insisted(after.cast, after.pins, book, wanted)
      and news is :switched(sense, _)
      and sense == wanted
  }

  (first, answer) = choose(book, wanted, [])
  :refused(refusal) = answer else return (first.after, answer)
  if refusal.pins.is_empty() { return none }

  (second, news) = choose(book, wanted, refusal.pins)
  (second.after, news)
}

// A pin is never blamed in vain: pulling out those that a refusal names gets the switch made.
pub proof fn unpinning_gets_the_switch(book: Book, wanted: Sense, unpinning: [Word]) {
  claim if choose(book, wanted, unpinning) is (step, :refused(refusal))
      and not refusal.pins.is_empty() {
    choose(step.after, wanted, refusal.pins).0.after.cast.has(wanted)
  }
}
