// One reader's book: the pages that have been printed so far, and what their words mean now.
import json { Json }
import ./cast { Cast }
import ./sentences { Sentence }
import ./story { Chapter, Page }
import ./switching { Switch }
import ./words { Sense, Word }

pub type Book {
  pub readonly pages: List<Page>,
  pub readonly cast: Cast,
  pub readonly pins: List<Word>,
}
  // The pages run through the chapters in order, from the first.
  claim 1 <= @pages.size <= Chapter.all.size
  claim every i in 0..@pages.size { Int(@pages[i].chapter) == i }
  // The book's one cast makes every printed sentence work.
  claim every page in @pages { page.suits(@cast) }
  // No word is pinned twice.
  // allow(slow-guard): There are eight words, so the test stops by the ninth pin.
  claim every i in 0..@pins.size { not @pins[..i].has(@pins[i]) }

pub Book is Json

pub fn can_begin(cast: Cast) -> Bool { Page.rafters.suits(cast) }

pub fn Book.new(cast: Cast = Cast()) -> Book {
  require can_begin(cast)

  Book { pages: [:rafters], cast, pins: [] }
}

pub fn Book.sentences(self) -> List<Sentence> { @pages.flat_map(page => page.sentences()) }

pub fn Book.last_page(self) -> Page {
  claim result == @pages.last()

  @pages[@pages.size - 1]
}

pub fn Book.is_finished(self) -> Bool {
  claim result == @last_page().is_ending()

  @pages.size == Chapter.all.size
}

// Prints the page that follows from the cast as it stands.
pub fn Book.print_next_page(edit self) {
  require not @is_finished()
  claim @pages.size == old @pages.size + 1 and @pages[..old @pages.size] == old @pages
  claim @cast == old @cast and @pins == old @pins
  claim Chapter.all[old @pages.size].page_for(@cast) == @pages.last()

  // There's always a next page, whatever has been switched.
  claim never panics
  claim terminates

  // The cast still suits the first page, which is all that `page_for` needs.
  prove @pages[0] == :rafters and Page.rafters.suits(@cast)
  page = Chapter.all[@pages.size].page_for(@cast) else panic("no page suits this cast")
  @pages.push(page)
}

pub fn Book.toggle_pin(edit self, word: Word) {
  claim every other: Word {
    @pins.has(other) == ((old @pins).has(other) != (other == word))
  }

  claim @pages == old @pages and @cast == old @cast

  if @pins.has(word) { @pins.retain(pin => pin != word) } else { @pins.push(word) }
}

pub fn Book.unpin(edit self, words: [Word]) {
  claim every word: Word {
    @pins.has(word) == ((old @pins).has(word) and not words.has(word))
  }

  claim @pages == old @pages and @cast == old @cast

  @pins.retain(pin => not words.has(pin))
}

const photograph_index = Int(Chapter.photograph)

// A copy of the first pages, with the same cast. A word that they don't mention loses its pin.
pub fn Book.retold(self, kept: Int) -> Book {
  require 1 <= kept <= @pages.size
  claim result.pages == @pages[..kept] and result.cast == @cast
  claim result.pins == @pins.filter(pin => result.words().has(pin))

  // Everyone is in the photograph, so a copy that gets that far keeps every pin.
  claim if kept > photograph_index { result.pins == @pins }

  shortened = Book { pages: @pages[..kept], cast: @cast, pins: [] }
  met = shortened.words()
  prove if kept > photograph_index { shortened.pages[photograph_index] == :portrait }
  prove every word: Word { Page.portrait.words().has(word) }
  prove if kept > photograph_index {
    every word: Word { met.has(word) }
  }

  Book { ..shortened, pins: @pins.filter(pin => met.has(pin)) }
}

// A copy with the same pages and pins. It's for the caller to leave the pinned words alone.
internal fn Book.with_cast(self, cast: Cast) -> Book {
  proved require every page in @pages { page.suits(cast) }

  Book { ..self, cast }
}

pub data Impossible {}

pub fn Book.switch(edit self, wanted: Sense) {
  spec asked = Switch { from: old @cast, wanted, pins: old @pins }
  spec printed = old @sentences()

  // Whatever happens, no printed word changes, and nor does any other word that's pinned.
  claim @pages == old @pages and @sentences() == printed and @pins == old @pins
  claim every pin in @pins {
    pin == wanted.word or @cast.sense(pin) == (old @cast).sense(pin)
  }

  claim if succeeds { @cast.has(wanted) } else { @cast == old @cast }

  // If any cast would do, the switch is made, and it changes no more words than that cast would.
  claim every other: Cast {
    if asked.is_answer(other, printed) {
      succeeds and (old @cast).distance(@cast) <= (old @cast).distance(other)
    }
  }

  // Of the casts that change equally few, it takes the one that comes first in words.stet.
  claim every other: Cast {
    if asked.is_answer(other, printed)
        and (old @cast).distance(other) == (old @cast).distance(@cast) {
      @cast == other or @cast.comes_before(other)
    }
  }

  switch = Switch { from: copy @cast, wanted, pins: @pins }
  @cast = switch.nearest(@sentences()) else fail Impossible {}
}

// The sense that tapping a word asks for. It passes over one that's impossible, which would
// otherwise hide a third sense behind it.
pub fn Book.next_sense(self, word: Word) -> Sense {
  spec current = @cast.sense(word)
  claim result.word == word and result != current

  // It's the next possible sense going round, or just the next if none is possible.
  claim every other: Sense {
    if other.word == word and other != current and @is_possible(other) { @is_possible(result) }
  }

  claim every other: Sense {
    if other.word == word
        and other != current
        and (@is_possible(other) or not @is_possible(result)) {
      current.steps_to(result) <= current.steps_to(other)
    }
  }

  choices = @cast.sense(word).alternatives()
  choices.first_where(sense => @allows(sense)) else choices[0]
}

// Some cast has this sense, keeps the other pinned words, and makes every printed sentence work.
pub spec fn Book.is_possible(self, wanted: Sense) -> Bool {
  any cast: Cast {
    Switch { from: @cast, wanted, pins: @pins }.is_answer(cast, @sentences())
  }
}

fn Book.allows(self, wanted: Sense) -> Bool {
  claim result == @is_possible(wanted)

  Switch { from: @cast, wanted, pins: @pins }.find_obstacle(@sentences()) is none
}

// The words that have been printed so far.
pub fn Book.words(self) -> List<Word> {
  printed = @pages.flat_map(page => page.words())
  Word.all.filter(word => printed.has(word))
}
