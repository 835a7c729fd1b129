import ./plain
import ./words { Word }

test "every ambiguous word can be tapped" {
  for sentence in Page.all.flat_map(page => page.sentences()) {
    for piece in sentence.pieces() {
      :plain(text) = piece else continue
      expect Word.all.all(word => not text.contains(word.name))
    }
  }
}

test "a sentence only asks something of the words that it prints" {
  for sentence in Page.all.flat_map(page => page.sentences()) {
    for word in sentence.needs.flat_map(need => need.words()) { expect sentence.words().has(word) }
  }
}

test "no page mentions a word before the chapter that brings it in" {
  for page in Page.all {
    // The first chapter has three words, and each of the next five adds one.
    known = Word.all[..min(3 + Int(page.chapter), Word.all.size)]
    expect page.sentences().flat_map(sentence => sentence.words()).all(word => known.has(word))
  }
}

test "every page is printed for some cast" {
  casts = Cast().variations(Word.all).filter(cast => Page.rafters.suits(cast))
  for page in Page.all {
    expect casts.any(cast => page.chapter.page_for(cast) == page)
  }
}

test "the same chapter goes differently for different casts" {
  expect Chapter.river.page_for(Cast()) == :airlift
  expect Chapter.river.page_for(Cast().recast(:paper_crane)) == :ferry
  expect Chapter.river.page_for(Cast().recast(:paper_crane).recast(:wooden_bat)) == :ride
}

test "each sentence works for just the casts that its English allows" {
  for cast in Cast().variations(Word.all) {
    senses = Word.all.map(word => cast.sense(word))
    for page in Page.all {
      worked = page.sentences().map(sentence => sentence.works(cast))
      expect (page, senses, worked) == (page, senses, plain.makes_sense(page, senses))
    }

    for chapter in Chapter.all {
      expect chapter.page_for(cast) == plain.page_to_print(Int(chapter), senses)
    }
  }
}

// A refusal marks its sentence by what it says.
test "no two sentences or titles are the same" {
  sentences = Chapter.all.map(chapter => line(opening(chapter))) + Page.all.flat_map(telling)
  expect Set.of(sentences.map(sentence => sentence.plain_text())).size == sentences.size
  expect Set.of(Page.all.map(page => page.title)).size == Page.all.size
}

fn explained(page: Page) -> List<Text> {
  page.sentences().flat_map(sentence => sentence.needs).map(need => need.clause())
}

// Swapping one ability for another that the same things have, or dropping a need that the others
// imply, changes only what the reader is told.
test explained {
  :rafters   => ["the bat or the pitcher can snore, but not both", "the pitcher or the trunk can pour"]
  :pancakes  => ["the seal and the bat can both eat, or neither can"]
  :delivery  => ["the trunk can hold things", "the trunk is bigger than the seal", "the seal or the pitcher can clap"]
  :runaway   => ["the pitcher is bigger than the seal"]
  :airlift   => ["the crane can hold things", "the crane is bigger than the pitcher"]
  :ferry     => ["the crane or the bat can fly, but not both"]
  :ride      => ["the trunk is bigger than the crane"]
  :whiskers  => ["the mouse or the seal has whiskers, but not both"]
  :umbrella  => ["the crane can hold things", "the mouse or the pitcher can sneeze"]
  :thunder   => ["the mouse and the seal can both squeal, or neither can"]
  :oars      => ["the fan or the pitcher can row"]
  :socket    => ["the fan or the mouse has a plug, but not both"]
  :gale      => ["the fan or the trunk can blow a gale"]
  :wishes    => ["the ruler is bigger than the pitcher", "the ruler or the bat is made of wood"]
  :handshake => ["the ruler or the fan has hands, but not both"]
  :dance     => ["the ruler and the fan can both dance, or neither can"]
  :portrait  => []
  :home_run  => ["the pitcher can throw", "the ruler can hold things", "the bat is made of wood"]
  :seesaw    => ["the ruler is made of wood", "the bat is made of wood"]
  :cocoa     => ["the pitcher can pour", "the ruler can drink", "the bat can fly"]
  :hiding    => ["the trunk has room inside", "the trunk is bigger than the mouse"]
  :fountain  => ["the trunk can pour"]
}
