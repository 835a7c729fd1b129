// The story and its rules, written out a second time from the English, for tests to compare with.
// It names senses outright, and must not use the needs, abilities or search that it's there to
// check.
import ./story { Page }
import ./words { Sense, Word }

// Whether each of the page's sentences makes sense. A cast is its senses, in the order of `Word`.
pub fn makes_sense(page: Page, cast: [Sense]) -> List<Bool> {
  [bat, pitcher, trunk, seal, crane, mouse, fan, ruler] = cast else panic("there are eight words")
  (second, third) = match page {
    :rafters =>
      ((bat == :furry_bat) != (pitcher == :ballplayer), pitcher == :jug or trunk == :elephant)
    :pancakes => (true, (seal, bat) is (:sea_seal, :furry_bat) | (:wax_seal, :wooden_bat))
    :delivery => (trunk == :elephant, seal == :sea_seal or pitcher == :ballplayer)
    :runaway => (true, seal == :wax_seal or pitcher == :ballplayer)
    :airlift => (crane == :tower_crane or (crane, pitcher) is (:bird_crane, :jug), true)
    :ferry => (true, (crane == :bird_crane) != (bat == :furry_bat))
    :ride => (crane == :paper_crane or (crane == :bird_crane and trunk != :chest), true)
    :whiskers => (true, (mouse, seal) is (:furry_mouse, :wax_seal) | (:computer_mouse, :sea_seal))
    :umbrella => (crane != :paper_crane, mouse == :furry_mouse or pitcher == :ballplayer)
    :thunder => (true, (mouse, seal) is (:furry_mouse, :sea_seal) | (:computer_mouse, :wax_seal))
    :oars => (fan == :sports_fan or pitcher == :ballplayer, true)
    :socket =>
      ((fan, mouse) is (:electric_fan, :furry_mouse) | (:sports_fan, :computer_mouse), true)
    :gale => (true, fan == :electric_fan or trunk == :elephant)
    :wishes => (ruler == :queen or pitcher == :jug, ruler == :measuring_stick or bat == :wooden_bat)
    :handshake => ((ruler, fan) is (:queen, :electric_fan) | (:measuring_stick, :sports_fan), true)
    :dance => (true, (ruler, fan) is (:queen, :sports_fan) | (:measuring_stick, :electric_fan))
    :portrait => (true, true)
    :home_run => (pitcher == :ballplayer, ruler == :queen and bat == :wooden_bat)
    :seesaw => (ruler == :measuring_stick and bat == :wooden_bat, true)
    :cocoa => (pitcher == :jug and ruler == :queen, bat == :furry_bat)
    :hiding => (trunk != :elephant, true)
    :fountain => (trunk == :elephant, true)
  }

  // A chapter's opening sentence asks nothing.
  [true, second, third]
}

// Each chapter's pages, with the one that's preferred first.
const chapters: List<List<Page>> = [
  [:rafters],
  [:pancakes, :delivery, :runaway],
  [:airlift, :ferry, :ride],
  [:whiskers, :umbrella, :thunder],
  [:oars, :socket, :gale],
  [:wishes, :handshake, :dance],
  [:portrait],
  [:home_run, :seesaw, :cocoa, :hiding, :fountain],
]

// The ending is the eighth page, so this is its index, and also how many pages come before it.
pub const ending_index = 7

pub fn page_to_print(chapter: Int, cast: [Sense]) -> Page? {
  chapters[chapter].first_where(page => not makes_sense(page, cast).has(false))
}

// In the order of words.stet, which is how ties are settled.
const all_casts: List<List<Sense>> = list_casts()

fn list_casts() -> List<List<Sense>> {
  var casts: List<List<Sense>> = [[]]
  for word in Word.all {
    senses = Sense.all.filter(sense => sense.word == word)
    casts = casts.flat_map(cast => senses.map(sense => cast + [sense]))
  }

  casts
}

pub data PlainBook { pages: List<Page>, cast: List<Sense>, pins: List<Word> = [] }

// The sentence is counted from the start of the book, and every page has three.
pub type Verdict = made(List<Sense>) | refused(sentence: Int, pins: List<Word>)

pub fn PlainBook.verdict(self, wanted: Sense) -> Verdict {
  working = @casts_with(wanted, @pins).filter(cast => @reach(cast) == 3 * @pages.size)
  if working.min_by(cast => cast.count(sense => not @cast.has(sense))) is some(best) {
    return :made(best)
  }

  if not @is_possible(wanted, []) { return :refused(@furthest(wanted, []), []) }

  // The older pins are the first to be spared.
  var spared = List<Word>()
  for pin in @pins {
    if @is_possible(wanted, spared + [pin]) { spared.push(pin) }
  }

  :refused(@furthest(wanted, @pins), @pins.filter(pin => not spared.has(pin)))
}

// The first page brings in three words, and each of the next five adds one.
pub fn PlainBook.met(self) -> List<Word> { Word.all[..min(@pages.size + 2, Word.all.size)] }

pub fn PlainBook.first_pages(self, count: Int) -> PlainBook {
  shorter = PlainBook { pages: @pages[..count], cast: @cast }
  PlainBook { ..shorter, pins: @pins.filter(pin => shorter.met().has(pin)) }
}

// The book once the pins that are in the way have been pulled out, and the switch has been made.
pub fn PlainBook.insisting(self, wanted: Sense) -> PlainBook {
  match @verdict(wanted) {
    :made(cast) => PlainBook { ..self, cast }
    :refused(_, pins) => {
      expect not pins.is_empty()
      PlainBook { ..self, pins: @pins.filter(pin => not pins.has(pin)) }.insisting(wanted)
    }
  }
}

// The cast that "Try another ending" gives a copy of this finished book, if there's another ending.
pub fn PlainBook.cast_for_another_ending(self) -> List<Sense>? {
  start = @first_pages(ending_index)
  all_casts
    .filter(cast => @pins.all(pin => cast.has(@cast[Int(pin)])))
    .filter(cast => start.reach(cast) == 3 * ending_index)
    .filter(cast => page_to_print(ending_index, cast) != @pages[ending_index])
    .min_by(cast => cast.count(sense => not @cast.has(sense)))
}

// The pins that leave this finished book no other ending. The older are the first to be spared.
pub fn PlainBook.pins_against_another_ending(self) -> List<Word> {
  var spared = List<Word>()
  for pin in @pins {
    if PlainBook { ..self, pins: spared + [pin] }.cast_for_another_ending() is not none {
      spared.push(pin)
    }
  }

  @pins.filter(pin => not spared.has(pin))
}

pub fn PlainBook.sense_for_tap(self, word: Word) -> Sense {
  senses = Sense.all.filter(sense => sense.word == word)
  at = senses.find(@cast[Int(word)]) else panic("a word has one of its senses")
  others = senses[at + 1..] + senses[..at]
  others.first_where(sense => @verdict(sense) is :made(_)) else others[0]
}

fn PlainBook.casts_with(self, wanted: Sense, pins: [Word]) -> List<List<Sense>> {
  kept = pins.filter(pin => pin != wanted.word).map(pin => @cast[Int(pin)])
  all_casts.filter(cast => cast.has(wanted) and kept.all(sense => cast.has(sense)))
}

// How many sentences can be read with this cast before one makes no sense.
fn PlainBook.reach(self, cast: [Sense]) -> Int {
  @pages.flat_map(page => makes_sense(page, cast)).find(false) else (3 * @pages.size)
}

fn PlainBook.furthest(self, wanted: Sense, pins: [Word]) -> Int {
  @casts_with(wanted, pins).map(cast => @reach(cast)).max() else panic("some cast has the sense")
}

fn PlainBook.is_possible(self, wanted: Sense, pins: [Word]) -> Bool {
  @furthest(wanted, pins) == 3 * @pages.size
}
