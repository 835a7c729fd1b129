// Works out what to tell the reader about a switch.
import ./book { Book }
import ./cast { Cast, comes_closer }
import ./sentences { Need, Sentence, all_work }
import ./story { Page }
import ./switching { Switch }
import ./words { Sense, Word }

// A word that had to follow the one that was tapped, and what made it.
pub data Flip { sense: Sense, need: Need, page: Int }

// Lists the words that followed a switch, like dominoes: each comes after the one that upset it.
pub fn flips(before: Cast, wanted: Sense, after: Book) -> List<Flip> {
  var cast = before.recast(wanted)
  var found = List<Flip>()
  while next_flip(cast, after) is some(flip) {
    decreases cast.distance(after.cast)

    proof comes_closer(cast, flip.sense, after.cast)
    cast = cast.recast(flip.sense)
    found.push(flip)
  }

  found
}

fn next_flip(cast: Cast, after: Book) -> Flip? {
  claim if result is some(flip) { after.cast.has(flip.sense) and not cast.has(flip.sense) }

  for page, printed in after.pages {
    for need in printed.sentences().flat_map(sentence => sentence.needs) {
      if need.is_met(cast) { continue }
      word = need.words().first_where(it => cast.sense(it) != after.cast.sense(it)) else continue
      return Flip { sense: after.cast.sense(word), need, page }
    }
  }

  none
}

// `pins` are the ones to pull out to get the switch made. It's empty if that wouldn't help.
pub data Refusal { wanted: Sense, sentence: Sentence, page: Int, pins: List<Word> }

// The refusal names the pins that are in the way, and the sentence where the switch becomes
// impossible. If it names no pins, that sentence is in the way even with all of them out, and
// there are pages before it, which allow the switch.
pub spec fn Refusal.is_true_of(self, book: Book) -> Bool {
  asked = Switch { from: book.cast, wanted: @wanted, pins: book.pins }
  blamed = if @pins.is_empty() { Switch { ..asked, pins: [] } } else { asked }
  printed = book.sentences()

  are_in_the_way(@pins, asked, printed)
    and 0 <= @page < book.pages.size
    and book.pages[@page].sentences().has(@sentence)
    and any at in 0..printed.size { blamed.is_obstacle(at, printed) and @sentence == printed[at] }
    and (not @pins.is_empty()
      or (@page >= 1 and any cast: Cast {
        cast.has(@wanted) and every page in book.pages[..@page] { page.suits(cast) }
      }))
}

pub fn refusal(book: Book, wanted: Sense) -> Refusal {
  proved require not book.is_possible(wanted)
  claim result.wanted == wanted and result.is_true_of(book)

  // No pin is named twice, and the word that's being switched is never in its own way.
  claim result.pins.all_distinct(pin => pin) and not result.pins.has(wanted.word)

  sentences = book.sentences()
  asked = Switch { from: book.cast, wanted, pins: book.pins }
  pins = pins_in_the_way(asked, sentences)
  blamed = if pins.is_empty() { Switch { ..asked, pins: [] } } else { asked }
  obstacle = blamed.find_obstacle(sentences) else panic("an impossible switch has an obstacle")
  sentence = sentences[obstacle]
  page = book.pages.find_where(it => it.sentences().has(sentence)) else panic("it's on some page")

  // The earlier pages end before the obstacle, and the first page rules out no sense.
  spec earlier = sentences_of(book.pages[..page])
  prove sentences == earlier + sentences_of(book.pages[page..])
  prove not earlier.has(sentence)
  prove earlier.size <= obstacle and earlier == sentences[..earlier.size]
  prove every cast: Cast {
    if blamed.is_answer(cast, sentences[..obstacle]) {
      all_work(earlier, cast) and every it in book.pages[..page] { it.suits(cast) }
    }
  }

  proof first_page_allows(wanted)
  prove if pins.is_empty() { not Page.rafters.sentences().has(sentence) }
  Refusal { wanted, sentence, page, pins }
}

spec fn sentences_of(pages: [Page]) -> [Sentence] { pages.flat_map(page => page.sentences()) }

proof fn first_page_allows(wanted: Sense) {
  claim any cast: Cast { cast.has(wanted) and Page.rafters.suits(cast) }

  batting = Cast().recast(:wooden_bat).recast(:ballplayer).recast(:elephant)
  prove Page.rafters.suits(
    if wanted is :wooden_bat | :ballplayer { batting } else { Cast().recast(wanted) }
  )
}

// The cast would be an answer if these pins were pulled out.
pub spec fn works_without(
  pulled: [Word],
  cast: Cast,
  switch: Switch,
  sentences: [Sentence],
) -> Bool {
  cast.has(switch.wanted) and all_work(sentences, cast) and every pin in switch.pins {
    pulled.has(pin) or pin == switch.wanted.word or cast.sense(pin) == switch.from.sense(pin)
  }
}

// Pulling out these pins makes the switch possible, and sparing any one of them doesn't. There are
// none if it's impossible whatever is pulled out.
pub spec fn are_in_the_way(named: [Word], switch: Switch, sentences: [Sentence]) -> Bool {
  are_pins = every pin in named { switch.pins.has(pin) }
  are_enough = any cast: Cast { works_without(named, cast, switch, sentences) }
  are_needed = every cast: Cast {
    if works_without(named, cast, switch, sentences) {
      every pin in named { cast.sense(pin) != switch.from.sense(pin) }
    }
  }

  is_hopeless = every cast: Cast { not (cast.has(switch.wanted) and all_work(sentences, cast)) }

  if is_hopeless { named.is_empty() } else { are_pins and are_enough and are_needed }
}

// Pulls out every pin, and puts them back one at a time, to see which won't go back.
fn pins_in_the_way(switch: Switch, sentences: [Sentence]) -> List<Word> {
  proved require switch.pins.all_distinct(pin => pin)
  claim are_in_the_way(result, switch, sentences)
  claim result.all_distinct(pin => pin) and not result.has(switch.wanted.word)

  var trial = Switch { ..switch, pins: [] }
  if trial.nearest(sentences) is none { return [] }

  var in_the_way = List<Word>()
  for at, pin in switch.pins {
    invariant trial.from == switch.from and trial.wanted == switch.wanted
    invariant every word: Word {
      switch.pins[..at].has(word) == (trial.pins.has(word) or in_the_way.has(word))
    }

    invariant every word in in_the_way { not trial.pins.has(word) }
    invariant in_the_way.all_distinct(it => it) and not in_the_way.has(switch.wanted.word)
    invariant any cast: Cast { trial.is_answer(cast, sentences) }
    invariant every cast: Cast {
      if trial.is_answer(cast, sentences) {
        every word in in_the_way { cast.sense(word) != switch.from.sense(word) }
      }
    }

    trial.pins.push(pin)
    if trial.nearest(sentences) is none {
      trial.pins.pop()
      in_the_way.push(pin)
    }
  }

  prove every cast: Cast {
    works_without(in_the_way, cast, switch, sentences) == trial.is_answer(cast, sentences)
  }

  in_the_way
}
