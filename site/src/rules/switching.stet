// Finds the fewest changes that let one word switch its sense, or else the sentence that's in the
// way. Nothing here depends on which story is being told.
import ./cast { Cast, is_in_order }
import ./sentences { Sentence, all_work }
import ./words { Sense, Word }

pub data Switch { from: Cast, wanted: Sense, pins: List<Word> = [] }

// A cast is an answer if it has the wanted sense, leaves the other pinned words alone, and makes
// every sentence work.
pub spec fn Switch.is_answer(self, cast: Cast, sentences: [Sentence]) -> Bool {
  @is_candidate(cast) and all_work(sentences, cast)
}

pub spec fn Switch.is_candidate(self, cast: Cast) -> Bool {
  cast.has(@wanted)
    and every pin in @pins { pin == @wanted.word or cast.sense(pin) == @from.sense(pin) }
}

// No answer changes fewer words than this one, and any that changes as few comes after it.
pub spec fn Switch.is_nearest(self, best: Cast, sentences: [Sentence]) -> Bool {
  @is_answer(best, sentences) and every cast: Cast {
    if @is_answer(cast, sentences) and cast != best {
      @from.distance(best) < @from.distance(cast)
        or (@from.distance(best) == @from.distance(cast) and best.comes_before(cast))
    }
  }
}

fn Switch.candidates(self) -> List<Cast> {
  claim every cast: Cast { result.has(cast) == @is_candidate(cast) }
  claim is_in_order(result)

  free = Word.all.filter(word => word != @wanted.word and not @pins.has(word))
  @from.recast(@wanted).variations(free)
}

// The answer that changes the fewest words, or none if there's no answer at all.
pub fn Switch.nearest(self, sentences: [Sentence]) -> Cast? {
  claim if result is some(best) { @is_answer(best, sentences) }
  claim every cast: Cast {
    if @is_answer(cast, sentences) {
      result is some(best) and @from.distance(best) <= @from.distance(cast)
    }
  }

  // Of the answers that change equally few words, it's the one that comes first.
  claim every cast: Cast {
    if result is some(best)
        and @is_answer(cast, sentences)
        and @from.distance(cast) == @from.distance(best) {
      best == cast or best.comes_before(cast)
    }
  }

  answers = @candidates().filter(cast => all_work(sentences, cast))
  answers.min_by(cast => @from.distance(cast))
}

// The switch is still possible just before this sentence, and impossible once it has been read.
pub spec fn Switch.is_obstacle(self, at: Int, sentences: [Sentence]) -> Bool {
  0 <= at < sentences.size
    and any cast: Cast { @is_answer(cast, sentences[..at]) }
    and every cast: Cast { not @is_answer(cast, sentences[..at + 1]) }
}

pub fn Switch.find_obstacle(self, sentences: [Sentence]) -> Int? {
  claim if result is some(at) { @is_obstacle(at, sentences) }
  claim if result is none {
    any cast: Cast { @is_answer(cast, sentences) }
  }

  var left = @candidates()
  for at, sentence in sentences {
    invariant left.size > 0
    invariant every cast: Cast { left.has(cast) == @is_answer(cast, sentences[..at]) }

    left.retain(cast => sentence.works(cast))
    if left.is_empty() { return at }
  }

  none
}
