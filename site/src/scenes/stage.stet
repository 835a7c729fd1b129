import ../rules/cast { Cast }
import ../rules/words { Word }

// All that a scene and its actors are told: who's in the cast, which words have just changed, and
// where a tap goes. So a picture knows nothing of the book, cover or album that it's drawn in.
pub helper stage(given_cast: Cast, changed: [Word], on.tap: Word) {
  pub live cast = given_cast

  // How many words changed before this one, or none if it didn't change.
  pub fn turn_of(word: Word) -> Int? { changed.find(word) }

  pub fn tap(word: Word) { on.tap(word) }
}
