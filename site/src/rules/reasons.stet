// Works out what to tell the reader about a switch.
import ./book { Book }
import ./cast { Cast }
import ./sentences { Need, Sentence }
import ./switching { Switch }
import ./words { Sense, Word }

// A word that had to follow the one that was tapped, and what made it.
pub data Flip { sense: Sense, need: Need, page: Int }

// Lists the words that followed a switch, like dominoes: each comes after the one that upset it.
pub fn flips(before: Cast, wanted: Sense, after: Book) -> List<Flip> {
  var cast = before.recast(wanted)
  var found = List<Flip>()
  while next_flip(cast, after) is some(flip) {
    cast = cast.recast(flip.sense)
    found.push(flip)
  }

  found
}

fn next_flip(cast: Cast, after: Book) -> Flip? {
  for page, printed in after.pages {
    for need in printed.sentences().flat_map(sentence => sentence.needs) {
      if need.is_met(cast) { continue }
      word = need.words().first_where(it => cast.sense(it) != after.cast.sense(it)) else continue
      return Flip { sense: after.cast.sense(word), need, page }
    }
  }

  none
}

// `pins` are the ones to pull out to get past the sentence. It's empty if that wouldn't help.
pub data Refusal { wanted: Sense, sentence: Sentence, page: Int, pins: List<Word> }

pub fn refusal(book: Book, wanted: Sense, obstacle: Int) -> Refusal {
  sentences = book.sentences()
  sentence = sentences[obstacle]
  page = book.pages.find_where(it => it.sentences().has(sentence)) else panic("it's on some page")
  pins =
    pins_in_the_way(Switch { from: book.cast, wanted, pins: book.pins }, sentences[..=obstacle])
  Refusal { wanted, sentence, page, pins }
}

// Pulls out every pin, and puts them back one at a time, to see which won't go back.
fn pins_in_the_way(switch: Switch, sentences: [Sentence]) -> List<Word> {
  var trial = Switch { ..switch, pins: [] }
  if trial.nearest(sentences) is none { return [] }

  var in_the_way = List<Word>()
  for pin in switch.pins {
    trial.pins.push(pin)
    if trial.nearest(sentences) is none {
      trial.pins.pop()
      in_the_way.push(pin)
    }
  }

  in_the_way
}
