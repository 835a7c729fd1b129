// A cast says what every word means.
import json { Json }
import ./words { Ability, Sense, Word }

pub type Cast { senses: List<Sense> }
  // Each word has exactly one sense, and it's a sense of that word.
  claim @senses.size == Word.all.size
  claim every i in 0..@senses.size { Int(@senses[i].word) == i }

pub Cast is Json

// The cast of the first telling.
pub fn Cast.new() -> Cast {
  Cast {
    senses: [:furry_bat, :jug, :chest, :wax_seal, :bird_crane, :furry_mouse, :electric_fan, :queen],
  }
}

pub fn Cast.sense(self, word: Word) -> Sense {
  claim result.word == word

  @senses[Int(word)]
}

pub fn Cast.has(self, sense: Sense) -> Bool { @sense(sense.word) == sense }

pub fn Cast.can(self, word: Word, ability: Ability) -> Bool { @sense(word).can(ability) }

// The same cast, except that one word has the given sense.
pub fn Cast.recast(self, sense: Sense) -> Cast {
  claim result.has(sense)
  claim every word: Word { word == sense.word or result.sense(word) == @sense(word) }

  var senses = copy @senses
  senses[Int(sense.word)] = sense
  Cast { senses }
}

// How many words mean something else in the other cast.
pub fn Cast.distance(self, other: Cast) -> Int {
  Word.all.count(word => @sense(word) != other.sense(word))
}

// Giving a word the goal's sense leaves one word fewer to change.
pub proof fn comes_closer(cast: Cast, sense: Sense, goal: Cast) {
  require goal.has(sense) and not cast.has(sense)
  claim cast.recast(sense).distance(goal) == cast.distance(goal) - 1
}

// At the first word where the two differ, this cast has the sense that words.stet lists first.
pub spec fn Cast.comes_before(self, other: Cast) -> Bool {
  any word: Word {
    Int(@sense(word)) < Int(other.sense(word)) and every earlier: Word {
      Int(earlier) >= Int(word) or @sense(earlier) == other.sense(earlier)
    }
  }
}

pub spec fn is_in_order(casts: [Cast]) -> Bool {
  every i in 0..casts.size {
    every j in 0..i { casts[j].comes_before(casts[i]) }
  }
}

spec fn is_ascending(words: [Word]) -> Bool {
  every i in 0..words.size {
    every j in 0..i { Int(words[j]) < Int(words[i]) }
  }
}

pub spec fn differ_only_in(a: Cast, b: Cast, free: [Word]) -> Bool {
  every word: Word { free.has(word) or a.sense(word) == b.sense(word) }
}

// Every cast that can be made from this one by changing only the free words.
pub fn Cast.variations(self, free: [Word]) -> List<Cast> {
  claim every other in result { differ_only_in(self, other, free) }
  claim every other: Cast {
    if differ_only_in(self, other, free) { result.has(other) }
  }

  claim if is_ascending(free) { is_in_order(result) }

  word = free.first() else return [self]
  senses = word.senses()
  var found = List<Cast>()
  for at, sense in senses {
    invariant every other: Cast {
      if differ_only_in(self, other, free) and senses[..at].has(other.sense(word)) {
        found.has(other)
      }
    }

    invariant every other in found { differ_only_in(self, other, free) }
    invariant if is_ascending(free) {
      is_in_order(found) and every other in found { senses[..at].has(other.sense(word)) }
    }

    // The new casts agree with those found so far up to this word, and have a later sense of it.
    more = @recast(sense).variations(free[1..])
    prove if is_ascending(free) { is_ascending(free[1..]) and not free[1..].has(word) }
    prove if is_ascending(free) {
      every later in more { later.sense(word) == sense }
    }

    prove every earlier in senses[..at] { Int(earlier) < Int(sense) }
    prove if is_ascending(free) {
      every earlier: Word { Int(earlier) >= Int(word) or not free.has(earlier) }
    }

    prove if is_ascending(free) {
      every a in found {
        every b in more { a.comes_before(b) }
      }
    }

    found.append(more)
  }

  found
}

test "recasting changes one word" {
  cast = Cast().recast(:tree)
  expect cast.sense(:trunk) == :tree and cast.distance(Cast()) == 1
}

test "variations lists each combination once" {
  expect Cast().variations([]) == [Cast()]
  expect Cast().variations([:bat, :trunk]).size == 2 * 3
  expect Cast().variations(Word.all).size == 2 * 2 * 3 * 2 * 3 * 2 * 2 * 2
}
