// A sentence is some printed words, and what they need of the things that they mention.
import ./cast { Cast }
import ./words { Ability, Word }

pub type Need =
  | can(word: Word, ability: Ability)
  | either(first: Word, second: Word, ability: Ability)
  | just_one(first: Word, second: Word, ability: Ability)
  | alike(first: Word, second: Word, ability: Ability)
  | bigger(first: Word, second: Word)

pub fn Need.is_met(self, cast: Cast) -> Bool {
  match self {
    :can(word, ability) => cast.can(word, ability)
    :either(a, b, ability) => cast.can(a, ability) or cast.can(b, ability)
    :just_one(a, b, ability) => cast.can(a, ability) != cast.can(b, ability)
    :alike(a, b, ability) => cast.can(a, ability) == cast.can(b, ability)
    :bigger(a, b) => cast.sense(a).height > cast.sense(b).height
  }
}

pub fn Need.words(self) -> List<Word> {
  match self {
    :can(word, _) => [word]
    :either(a, b, _) | :just_one(a, b, _) | :alike(a, b, _) | :bigger(a, b) => [a, b]
  }
}

// The need as a clause that can follow "so that" or "only if".
pub fn Need.clause(self) -> Text {
  match self {
    :can(word, ability) => "the {word.name} {ability.phrase}"
    :either(a, b, ability) => "the {a.name} or the {b.name} {ability.phrase}"
    :just_one(a, b, ability) => "the {a.name} or the {b.name} {ability.phrase}, but not both"
    // The story only asks this of abilities whose names are verbs.
    :alike(a, b, verb) => "the {a.name} and the {b.name} can both {verb.name}, or neither can"
    :bigger(a, b) => "the {a.name} is bigger than the {b.name}"
  }
}

// In the text, each ambiguous word stands between asterisks.
pub data Sentence { text: Text, needs: List<Need> = [] }

pub fn Sentence.works(self, cast: Cast) -> Bool { @needs.all(need => need.is_met(cast)) }

pub fn all_work(sentences: [Sentence], cast: Cast) -> Bool {
  sentences.all(sentence => sentence.works(cast))
}

pub fn Sentence.plain_text(self) -> Text { @text.replace("*", "") }

// A word carries the punctuation that follows it, so that a line never breaks between the two.
pub type Piece = plain(Text) | word(word: Word, punctuation: Text)

const punctuation = ascii_set(".,:;!?")

pub fn Sentence.pieces(self) -> List<Piece> {
  var pieces = List<Piece>()
  var word: Word? = none
  for i, part in @text.split('*').list() {
    if i % 2 == 1 {
      word = Word.from_name(part) else panic("the story marks a word that isn't in the dictionary")
      continue
    }

    end = if word is none { 0 } else { part.bytes.skip(0, punctuation) }
    if word is some(marked) { pieces.push(:word(marked, part[..end])) }
    pieces.push(:plain(part[end..]))
  }

  pieces
}

pub fn Sentence.words(self) -> List<Word> {
  @pieces().filter_map(piece => if piece is :word(word, _) { some(word) } else { none })
}
