// One reader's book: the pages that have been printed so far, and what their words mean now.
import json { Json }
import ./cast { Cast, is_in_order }
import ./sentences { Sentence }
import ./story { Chapter, Page }
import ./switching { Switch }
import ./words { Sense, Word }

pub type Book {
  pub readonly pages: List<Page>,
  pub readonly cast: Cast,
  pub readonly pins: List<Word>,
}
  // The pages run through the chapters in order, from the first.
  claim 1 <= @pages.size <= Chapter.all.size
  claim every i in 0..@pages.size { Int(@pages[i].chapter) == i }
  // The book's one cast makes every printed sentence work.
  claim every page in @pages { page.suits(@cast) }
  // No word is pinned twice.
  // allow(slow-guard): There are eight words, so the test stops by the ninth pin.
  claim every i in 0..@pins.size { not @pins[..i].has(@pins[i]) }

pub Book is Json

pub fn can_begin(cast: Cast) -> Bool { Page.rafters.suits(cast) }

pub fn Book.new(cast: Cast = Cast()) -> Book {
  require can_begin(cast)

  Book { pages: [:rafters], cast, pins: [] }
}

pub fn Book.sentences(self) -> List<Sentence> { @pages.flat_map(page => page.sentences()) }

pub fn Book.is_finished(self) -> Bool {
  claim result == @pages[@pages.size - 1].is_ending()

  @pages.size == Chapter.all.size
}

// Prints the page that follows from the cast as it stands.
pub fn Book.print_next_page(edit self) {
  require not @is_finished()
  claim @pages.size == old @pages.size + 1 and @pages[..old @pages.size] == old @pages
  claim @cast == old @cast and @pins == old @pins
  claim Chapter.all[old @pages.size].page_for(@cast) == @pages.last()

  // There's always a next page, whatever has been switched.
  claim never panics
  claim terminates

  // The cast still suits the first page, which is all that `page_for` needs.
  prove @pages[0] == :rafters and Page.rafters.suits(@cast)
  page = Chapter.all[@pages.size].page_for(@cast) else panic("no page suits this cast")
  @pages.push(page)
}

pub fn Book.toggle_pin(edit self, word: Word) {
  claim every other: Word {
    @pins.has(other) == ((old @pins).has(other) != (other == word))
  }

  claim @pages == old @pages and @cast == old @cast

  if @pins.has(word) { @pins.retain(pin => pin != word) } else { @pins.push(word) }
}

pub fn Book.unpin(edit self, words: [Word]) {
  claim every word: Word {
    @pins.has(word) == ((old @pins).has(word) and not words.has(word))
  }

  claim @pages == old @pages and @cast == old @cast

  @pins.retain(pin => not words.has(pin))
}

// A copy of the first pages, with the same cast. A word that they don't mention loses its pin.
pub fn Book.retold(self, kept: Int) -> Book {
  require 1 <= kept <= @pages.size
  claim result.pages == @pages[..kept] and result.cast == @cast
  claim result.pins == @pins.filter(pin => result.words().has(pin))

  // Everyone is in the photograph, so a copy that gets that far keeps every pin.
  claim if kept >= 7 { result.pins == @pins }

  shortened = Book { pages: @pages[..kept], cast: @cast, pins: [] }
  met = shortened.words()
  prove if kept >= 7 { shortened.pages[6] == :portrait }
  prove every word: Word { Page.portrait.words().has(word) }
  prove if kept >= 7 {
    every word: Word { met.has(word) }
  }

  Book { ..shortened, pins: @pins.filter(pin => met.has(pin)) }
}

pub data Impossible {}

pub fn Book.switch(edit self, wanted: Sense) {
  spec asked = Switch { from: old @cast, wanted, pins: old @pins }
  spec printed = old @sentences()

  // Whatever happens, no printed word changes, and nor does any other word that's pinned.
  claim @pages == old @pages and @sentences() == printed and @pins == old @pins
  claim every pin in @pins {
    pin == wanted.word or @cast.sense(pin) == (old @cast).sense(pin)
  }

  claim if succeeds { @cast.has(wanted) } else { @cast == old @cast }

  // If any cast would do, the switch is made, and it changes no more words than that cast would.
  claim every other: Cast {
    if asked.is_answer(other, printed) {
      succeeds and (old @cast).distance(@cast) <= (old @cast).distance(other)
    }
  }

  // Of the casts that change equally few, it takes the one that comes first in words.stet.
  claim every other: Cast {
    if asked.is_answer(other, printed)
        and (old @cast).distance(other) == (old @cast).distance(@cast) {
      @cast == other or @cast.comes_before(other)
    }
  }

  switch = Switch { from: copy @cast, wanted, pins: @pins }
  @cast = switch.nearest(@sentences()) else fail Impossible {}
}

// The sense that tapping a word asks for. It passes over one that's impossible, which would
// otherwise hide a third sense behind it.
pub fn Book.next_sense(self, word: Word) -> Sense {
  spec current = @cast.sense(word)
  claim result.word == word and result != current

  // It's the next possible sense going round, or just the next if none is possible.
  claim every other: Sense {
    if other.word == word and other != current and @is_possible(other) { @is_possible(result) }
  }

  claim every other: Sense {
    if other.word == word
        and other != current
        and (@is_possible(other) or not @is_possible(result)) {
      current.steps_to(result) <= current.steps_to(other)
    }
  }

  choices = @cast.sense(word).alternatives()
  choices.first_where(sense => @allows(sense)) else choices[0]
}

// Some cast has this sense, keeps the other pinned words, and makes every printed sentence work.
pub spec fn Book.is_possible(self, wanted: Sense) -> Bool {
  any cast: Cast {
    Switch { from: @cast, wanted, pins: @pins }.is_answer(cast, @sentences())
  }
}

fn Book.allows(self, wanted: Sense) -> Bool {
  claim result == @is_possible(wanted)

  Switch { from: @cast, wanted, pins: @pins }.find_obstacle(@sentences()) is none
}

// Changes as few meanings as it takes for the book to be given some other ending. Returns false if
// no cast would do.
pub fn Book.steer_from(edit self, ending: Page) -> Bool {
  claim @pages == old @pages and @pins == old @pins
  claim result == (old self).can_avoid(ending)
  claim if result { (old self).is_steered(@cast, ending) } else { @cast == old @cast }

  @cast = @casts_avoiding(ending).min_by(cast => @cast.distance(cast)) else return false
  true
}

fn Book.casts_avoiding(self, ending: Page) -> List<Cast> {
  claim every cast: Cast { result.has(cast) == @avoids(cast, ending) }
  claim is_in_order(result)

  free = Word.all.filter(word => not @pins.has(word))
  prove every word: Word { free.has(word) == not @pins.has(word) }

  // A cast that suits the first page is given some ending.
  prove @pages[0] == :rafters
  @cast.variations(free).filter(cast => {
    @pages.all(page => page.suits(cast)) and Chapter.garden.page_for(cast) != ending
  })
}

// The cast leaves the pinned words alone, suits every printed page, and is given another ending.
pub spec fn Book.avoids(self, cast: Cast, ending: Page) -> Bool {
  every pin in @pins { cast.sense(pin) == @cast.sense(pin) } and @avoids_unpinned(cast, ending)
}

pub spec fn Book.avoids_unpinned(self, cast: Cast, ending: Page) -> Bool {
  every page in @pages { page.suits(cast) }
    and Chapter.garden.page_for(cast) is some(other)
    and other != ending
}

pub spec fn Book.can_avoid(self, ending: Page) -> Bool {
  any cast: Cast { @avoids(cast, ending) }
}

// No cast that avoids the ending changes fewer words than this one, and any that changes as few
// comes after it.
pub spec fn Book.is_steered(self, best: Cast, ending: Page) -> Bool {
  @avoids(best, ending) and every cast: Cast {
    if @avoids(cast, ending) and cast != best {
      @cast.distance(best) < @cast.distance(cast)
        or (@cast.distance(best) == @cast.distance(cast) and best.comes_before(cast))
    }
  }
}

// The cast would avoid the ending if the book had only these pins, less those that are pulled out.
pub spec fn Book.avoids_without(
  self,
  pulled: [Word],
  pins: [Word],
  cast: Cast,
  ending: Page,
) -> Bool {
  @avoids_unpinned(cast, ending)
    and every pin in pins { pulled.has(pin) or cast.sense(pin) == @cast.sense(pin) }
}

// Pulling out these pins allows another ending. Sparing any one of them doesn't, even if every
// newer pin comes out in its place. There are none if no unpinning would help.
pub spec fn Book.is_held_by(self, named: [Word], ending: Page) -> Bool {
  are_pins = every pin in named { @pins.has(pin) }
  are_enough = any cast: Cast { @avoids_without(named, @pins, cast, ending) }
  are_needed = every at, pin in @pins { not named.has(pin) or @is_in_the_way(at, named, ending) }
  is_hopeless = every cast: Cast { not @avoids_unpinned(cast, ending) }

  if is_hopeless { named.is_empty() } else { are_pins and are_enough and are_needed }
}

// This pin and the older ones that aren't pulled out leave no other ending.
pub spec fn Book.is_in_the_way(self, at: Int, pulled: [Word], ending: Page) -> Bool {
  every cast: Cast {
    if @avoids_without(pulled, @pins[..at], cast, ending) {
      cast.sense(@pins[at]) != @cast.sense(@pins[at])
    }
  }
}

// The pins that hold the book to this ending, or none if it can be given another. It pulls them all
// out, and puts them back from the oldest, to see which won't go back.
pub fn Book.pins_holding(self, ending: Page) -> List<Word>? {
  claim (result is none) == @can_avoid(ending)
  claim if result is some(named) { @is_held_by(named, ending) }

  var left = Book { ..self, pins: [] }.casts_avoiding(ending)
  if left.is_empty() { return some([]) }

  var named = List<Word>()
  for at, pin in @pins {
    invariant left.size > 0 and every word in named { @pins[..at].has(word) }
    invariant every cast: Cast {
      left.has(cast) == @avoids_without(named, @pins[..at], cast, ending)
    }

    invariant named.is_empty() or not @can_avoid(ending)
    invariant every i in 0..at { not named.has(@pins[i]) or @is_in_the_way(i, named, ending) }

    kept = left.filter(cast => cast.sense(pin) == @cast.sense(pin))
    if kept.is_empty() { named.push(pin) } else { left = kept }
  }

  prove @avoids_without(named, @pins, left[0], ending)
  if named.is_empty() { none } else { named }
}

// The words that have been printed so far.
pub fn Book.words(self) -> List<Word> {
  printed = @pages.flat_map(page => page.words())
  Word.all.filter(word => printed.has(word))
}
