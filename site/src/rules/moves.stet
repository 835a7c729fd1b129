// All that a reader can do to a book, and what comes of it.
import ./book { Book, can_begin }
import ./cast { Cast }
import ./reasons { Flip, Refusal, are_in_the_way }
import ./switching { Switch }
import ./words { Sense, Word }

pub type OpeningCast = Cast where can_begin(it)

pub type Move =
  | choose(wanted: Sense, unpinning: List<Word>)
  | toggle_pin(Word)
  | undo(Step)
  | turn_forward
  | turn_to(Int)
  | start_new(OpeningCast)

// Whether making this move is the reader's own decision to let the word change, pin or no pin.
pub spec fn Move.releases(self, word: Word) -> Bool {
  match self {
    :choose(wanted, unpinning) => wanted.word == word or unpinning.has(word)
    :undo(step) => step.switched == word
    :start_new(_) => true
    :toggle_pin(_) | :turn_forward | :turn_to(_) => false
  }
}

// A change that Undo can take back. `switched` is the word that the reader chose a sense for.
pub type Step { pub readonly before: Book, pub readonly after: Book, pub readonly switched: Word? }
  // Taking it back can't change a printed page, or any other word that it left pinned.
  claim @before.pages == @after.pages
  claim every pin in @after.pins {
    @switched == pin or @before.cast.sense(pin) == @after.cast.sense(pin)
  }

// What to tell the reader about their last move.
pub type News = quiet | switched(wanted: Sense, flips: List<Flip>) | refused(Refusal) | pinned(Word)

// There's a step if a switch or a pin changed the book.
pub data Outcome { news: News = :quiet, step: Step? = none }

pub fn toggle_pin(book: Book, word: Word) -> (Step, News) {
  claim result.0.before == book and result.0.switched is none and result.0.after.cast == book.cast
  claim every other: Word {
    result.0.after.pins.has(other) == (book.pins.has(other) != (other == word))
  }

  var after = copy book
  after.toggle_pin(word)
  news: News = if after.pins.has(word) { :pinned(word) } else { :quiet }
  (Step { before: book, after, switched: none }, news)
}

// The book and the news are what the rules ask for, when a sense is wanted from this cast.
pub spec fn answers(book: Book, news: News, from: Cast, wanted: Sense) -> Bool {
  asked = Switch { from, wanted, pins: book.pins }
  printed = book.sentences()
  match news {
    :switched(sense, _) => sense == wanted and asked.is_nearest(book.cast, printed)
    :refused(refusal) => book.cast == from
      and 0 <= refusal.page < book.pages.size
      and book.pages[refusal.page].sentences().has(refusal.sentence)
      and refusal.wanted == wanted
      and any at in 0..printed.size {
        asked.is_obstacle(at, printed)
          and refusal.sentence == printed[at]
          and are_in_the_way(refusal.pins, asked, printed[..=at])
      }
    :quiet | :pinned(_) => false
  }
}

// Pulls out some pins and tries a switch. They stay out even if it's refused.
pub fn choose(book: Book, wanted: Sense, unpinning: [Word]) -> (Step, News) {
  claim result.0.before == book and result.0.switched == wanted.word
  claim every word: Word {
    result.0.after.pins.has(word) == (book.pins.has(word) and not unpinning.has(word))
  }

  claim answers(result.0.after, result.1, book.cast, wanted)

  var after = copy book
  after.unpin(unpinning)
  news = {
    after.switch(wanted)
    News.switched(wanted, reasons.flips(book.cast, wanted, after))
  } catch impossible {
    News.refused(reasons.refusal(after, wanted, impossible.obstacle))
  }

  (Step { before: book, after, switched: wanted.word }, news)
}

// A pin is never blamed in vain: pulling out those that a refusal names gets the switch made.
pub proof fn unpinning_gets_the_switch(book: Book, wanted: Sense, unpinning: [Word]) {
  claim if choose(book, wanted, unpinning) is (step, :refused(refusal))
      and not refusal.pins.is_empty() {
    choose(step.after, wanted, refusal.pins).0.after.cast.has(wanted)
  }
}
