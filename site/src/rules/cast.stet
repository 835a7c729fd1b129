// A cast says what every word means.
import json { Json }
import ./words { Ability, Sense, Word }

pub type Cast { senses: List<Sense> }
  // Each word has exactly one sense, and it's a sense of that word.
  claim @senses.size == Word.all.size
  claim every i in 0..@senses.size { Int(@senses[i].word) == i }

pub Cast is Json

// The cast of the first telling.
pub fn Cast.new() -> Cast {
  Cast {
    senses: [:furry_bat, :jug, :chest, :wax_seal, :bird_crane, :furry_mouse, :electric_fan, :queen],
  }
}

pub fn Cast.sense(self, word: Word) -> Sense {
  claim result.word == word

  @senses[Int(word)]
}

pub fn Cast.has(self, sense: Sense) -> Bool { @sense(sense.word) == sense }

pub fn Cast.can(self, word: Word, ability: Ability) -> Bool { @sense(word).can(ability) }

// The same cast, except that one word has the given sense.
pub fn Cast.recast(self, sense: Sense) -> Cast {
  claim result.has(sense)
  claim every word: Word { word == sense.word or result.sense(word) == @sense(word) }

  var senses = copy @senses
  senses[Int(sense.word)] = sense
  Cast { senses }
}

// How many words mean something else in the other cast.
pub fn Cast.distance(self, other: Cast) -> Int {
  Word.all.count(word => @sense(word) != other.sense(word))
}

pub spec fn differ_only_in(a: Cast, b: Cast, free: [Word]) -> Bool {
  every word: Word { free.has(word) or a.sense(word) == b.sense(word) }
}

// Every cast that can be made from this one by changing only the free words.
pub fn Cast.variations(self, free: [Word]) -> List<Cast> {
  claim every other in result { differ_only_in(self, other, free) }
  claim every other: Cast {
    if differ_only_in(self, other, free) { result.has(other) }
  }

  word = free.first() else return [self]
  senses = word.senses()
  var found = List<Cast>()
  for at, sense in senses {
    invariant every other: Cast {
      if differ_only_in(self, other, free) and senses[..at].has(other.sense(word)) {
        found.has(other)
      }
    }

    found.append(@recast(sense).variations(free[1..]))
  }

  found
}

test "recasting changes one word" {
  cast = Cast().recast(:tree)
  expect cast.sense(:trunk) == :tree and cast.distance(Cast()) == 1
}

test "variations lists each combination once" {
  expect Cast().variations([]) == [Cast()]
  expect Cast().variations([:bat, :trunk]).size == 2 * 3
  expect Cast().variations(Word.all).size == 2 * 2 * 3 * 2 * 3 * 2 * 2 * 2
}
