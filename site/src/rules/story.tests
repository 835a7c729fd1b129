import ./words { Word }

test "every ambiguous word can be tapped" {
  for sentence in Page.all.flat_map(page => page.sentences()) {
    for piece in sentence.pieces() {
      :plain(text) = piece else continue
      expect Word.all.all(word => not text.contains(word.name))
    }
  }
}

test "a sentence only asks something of the words that it prints" {
  for sentence in Page.all.flat_map(page => page.sentences()) {
    for word in sentence.needs.flat_map(need => need.words()) { expect sentence.words().has(word) }
  }
}

test "no page mentions a word before the chapter that brings it in" {
  for page in Page.all {
    // The first chapter has three words, and each of the next five adds one.
    known = Word.all[..min(3 + Int(page.chapter), Word.all.size)]
    expect page.sentences().flat_map(sentence => sentence.words()).all(word => known.has(word))
  }
}

test "every page is printed for some cast" {
  casts = Cast().variations(Word.all).filter(cast => Page.rafters.suits(cast))
  for page in Page.all {
    expect casts.any(cast => page.chapter.page_for(cast) == page)
  }
}

test "the same chapter goes differently for different casts" {
  expect Chapter.river.page_for(Cast()) == :airlift
  expect Chapter.river.page_for(Cast().recast(:paper_crane)) == :ferry
  expect Chapter.river.page_for(Cast().recast(:paper_crane).recast(:wooden_bat)) == :ride
}
