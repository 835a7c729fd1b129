// Long sessions in two tabs, with every control, compared with a plain model after each step.
import json
import random
import test_tabs { BrowserTab, css, open_tab }
import ./helpers {
  FullSight, actor, album_place, cover, covers, full_shelf_save, meanings, open_album, open_book,
  open_shelf, page_count, pinned, printed, read_save, take_down, title, write_save,
}
import ./rules/bookmark { Bookmark }
import ./rules/plain { PlainBook, ending_index }
import ./rules/story { Page }
import ./rules/words { Sense, Word }
import ./views/flip_notice { Sight }

with test_tabs, Sight = FullSight {}

type Action =
  | tap
  | choose
  | pin
  | retry
  | my_way
  | show
  | undo
  | next
  | previous
  | jump
  | new_book
  | retell
  | take_down
  | give_away
  | reload
  | other_tab

// Each action is as likely as it's frequent here. One that the page doesn't offer is passed over.
const actions: List<Action> = List.filled(6, Action.tap)
  + List.filled(6, Action.choose)
  + List.filled(7, Action.pin)
  + List.filled(9, Action.retry)
  + List.filled(6, Action.my_way)
  + List.filled(6, Action.show)
  + List.filled(5, Action.undo)
  + List.filled(9, Action.next)
  + [:previous, :jump, :new_book, :retell, :retell, :take_down, :give_away, :reload, :other_tab]

data PutAway { number: Int, book: PlainBook, open_at: Int }

// Each ending has the cast that the book had when it was last printed.
data Saved {
  book: PlainBook,
  open_at: Int = 0,
  endings: Map<Page, List<Sense>> = Map(),
  number: Int = 1,
  begun: Int = 1,
  shelf: List<PutAway> = [],
}

type Strip =
  | nothing
  | dominoes(List<Sense>)
  | no_other_ending(pins: List<Word>)
  | objection(wanted: Sense, sentence: Int, pins: List<Word>)

// What one tab remembers for itself.
data Recent { history: List<PlainBook> = [], strip: Strip = :nothing }

data Model { saved: Saved, recent: Recent = Recent {}, in_other_tab: Recent = Recent {} }

const first_cast: List<Sense> = [
  :furry_bat, :jug, :chest, :wax_seal, :bird_crane, :furry_mouse, :electric_fan, :queen,
]

test "whatever a reader does, the page agrees with a plain model" {
  set_time_limit(5m)
  seed = each(0..8)
  var rng = random.new(seed)
  var tabs: List<BrowserTab> = [open_tab("/"), open_tab("/")]
  var model = Model { saved: Saved { book: PlainBook { pages: [:rafters], cast: first_cast } } }
  if seed >= 6 { model.fill_shelf(tabs[0]) }
  for _ in 0..250 {
    action = actions[rng.below(actions.size)]
    before = copy model.saved
    if action == :other_tab {
      tabs.swap(0, 1)
      model = Model { ..model, recent: model.in_other_tab, in_other_tab: model.recent }
    } else if not model.act(tabs[0], action, rng.below(5040)) {
      continue
    }

    if model.saved != before { model.in_other_tab = Recent {} }
    expect_book(tabs[0], model)
    expect_strip(tabs[0], model)
    if model.saved != before or action == :reload { expect_album(tabs[0], model) }
    if model.saved.shelf != before.shelf or action == :reload { expect_shelf(tabs[0], model) }
  }
}

fn Model.fill_shelf(edit self, tab: BrowserTab) {
  write_save(tab, full_shelf_save())
  book = PlainBook { pages: [:rafters, :runaway], cast: first_cast }
  shelf = List.filled_by(12, i => PutAway { number: 12 - i, book, open_at: 1 })
  @saved = Saved { ..@saved, number: 13, begun: 13, shelf }
}

// Takes the action on both the page and the model. `pick` chooses its word, sense or page.
fn Model.act(edit self, tab: BrowserTab, action: Action, pick: Int) -> Bool {
  book = copy @saved.book
  open_at = @saved.open_at
  match action {
    :tap => {
      words = book.pages[open_at].words()
      word = words[pick % words.size]
      tab.click(css(actor(book.cast[Int(word)])))
      @choose(book, book.sense_for_tap(word))
    }
    :choose => {
      senses = Sense.all.filter(sense => book.met().has(sense.word))
      sense = senses[pick % senses.size]
      tab.click("Make the {sense.word.name} {sense.label}")
      if not book.cast.has(sense) { @choose(book, sense) }
    }
    :pin => {
      word = book.met()[pick % book.met().size]
      tab.click("Pin the {word.name}")
      pins = if book.pins.has(word) {
        book.pins.filter(pin => pin != word)
      } else {
        book.pins + [word]
      }

      @change(PlainBook { ..book, pins }, :nothing)
    }
    :retry => {
      :objection(wanted, _, pins) = copy @recent.strip else return false
      if pins.is_empty() { return false }
      tab.click("Unpin and try again")
      @choose(PlainBook { ..book, pins: book.pins.filter(pin => not pins.has(pin)) }, wanted)
    }
    :my_way => {
      :objection(wanted, sentence, pins) = copy @recent.strip else return false
      if not pins.is_empty() { return false }
      tab.click("Tell it my way")
      if @answer(tab, "Tell it again", pick % 2 == 0, pick / 2) {
        mine = book.first_pages(sentence / 3).insisting(wanted)
        @begin(mine)
        @turn_forward()
        @recent.strip = :dominoes(mine.cast.filter(sense => not book.cast.has(sense)))
      }
    }
    :show => {
      :objection(_, sentence, _) = copy @recent.strip else return false
      if sentence / 3 == open_at { return false }
      tab.click("Show me")
      @saved.open_at = sentence / 3
    }
    :undo => {
      @saved.book = @recent.history.pop() else return false
      tab.click("Undo")
      @recent.strip = :nothing
    }
    :next => {
      if open_at == ending_index { return false }
      tab.click("Next page")
      @turn_forward()
    }
    :previous => {
      if open_at == 0 { return false }
      tab.click("Previous page")
      @turn_to(open_at - 1)
    }
    :jump => {
      tab.click("Page {pick % book.pages.size + 1}")
      @turn_to(pick % book.pages.size)
    }
    :new_book => {
      tab.click("New book")
      is_yes = pick % 3 < (if book.pages.size > ending_index { 2 } else { 1 })
      if not @answer(tab, "Start again", is_yes, pick / 3) { return true }

      cast = first_cast[..3] + saved_cast(tab)[3..]
      @begin(PlainBook { pages: [:rafters], cast })
    }
    :retell => {
      if open_at == book.pages.size - 1 and open_at < ending_index { return false }
      tab.click(
        if open_at == ending_index { "Try another ending" } else { "Tell it again from here" }
      )
      other_cast = if open_at == ending_index { book.cast_for_another_ending() } else { none }
      if open_at == ending_index and other_cast is none {
        expect tab.count(css("dialog")) == 0
        @recent.strip = :no_other_ending(book.pins_against_another_ending())
      } else if @answer(tab, "Tell it again", pick % 2 == 0, pick / 2) {
        @begin(book.first_pages(min(open_at + 1, ending_index)))
        if other_cast is some(cast) { @recast(cast) }
      }
    }
    :take_down => {
      if @saved.shelf.is_empty() { return false }
      chosen = @saved.shelf.remove(pick % @saved.shelf.size)
      take_down(tab, chosen.number)
      @open(chosen)
    }
    :give_away => {
      if @saved.shelf.is_empty() { return false }
      at = pick / 3 % @saved.shelf.size
      open_shelf(tab)
      choose_to_give(tab, "Give away Book {@saved.shelf[at].number}")
      tab.click(if pick % 3 == 0 { "Give it away" } else { "Keep it" })
      tab.click("Back to the book")
      if pick % 3 == 0 { _ = @saved.shelf.remove(at) }
    }
    :reload => {
      tab.reload()
      @recent = Recent {}
    }
    :other_tab => panic("the test changes tabs itself")
  }

  true
}

// Answers the question that comes before a new book, and gives a book away if that's asked for.
fn Model.answer(edit self, tab: BrowserTab, yes: Str, is_yes: Bool, pick: Int) -> Bool {
  is_full = @saved.shelf.size == 12 and @saved.book.pages.size > 1
  expect tab.is_visible("The shelf is full") == is_full
  if not is_yes {
    tab.click("Keep reading")
  } else if is_full {
    choose_to_give(tab, css(cover(@saved.shelf.remove(pick % 12).number)))
    tab.click("Give it away")
  } else {
    tab.click(yes)
  }

  is_yes
}

// A tap here has its position read, which would take the whole session to Chromium.
fn choose_to_give(tab: BrowserTab, target: Str) { tab.press_in(target, "enter") }

fn Model.begin(edit self, book: PlainBook) {
  @saved.begun += 1
  @open(PutAway { number: @saved.begun, book, open_at: book.pages.size - 1 })
}

fn Model.recast(edit self, cast: List<Sense>) {
  @recent.strip = :dominoes(cast.filter(sense => not @saved.book.cast.has(sense)))
  @saved.book.cast = cast
}

fn Model.open(edit self, next: PutAway) {
  last = PutAway { number: @saved.number, book: @saved.book, open_at: @saved.open_at }
  if last.book.pages.size > 1 { @saved.shelf.insert(0, last) }
  @saved = Saved { ..@saved, number: next.number, book: next.book, open_at: next.open_at }
  @recent = Recent {}
}

fn Model.choose(edit self, book: PlainBook, wanted: Sense) {
  match book.verdict(wanted) {
    :made(cast) =>
      @change(PlainBook { ..book, cast }, :dominoes(cast.filter(sense => not book.cast.has(sense))))
    :refused(sentence, pins) => @change(book, :objection(wanted, sentence, pins))
  }
}

fn Model.change(edit self, book: PlainBook, strip: Strip) {
  if book != @saved.book { @recent.history.push(@saved.book) }
  @saved.book = book
  @recent.strip = strip
}

fn Model.turn_forward(edit self) {
  next = @saved.open_at + 1
  if next == @saved.book.pages.size {
    @saved.book.pages.push(
      plain.page_to_print(next, @saved.book.cast) else panic("there's no next page")
    )
    @recent.history.clear()
    if next == ending_index {
      @saved.endings[@saved.book.pages[ending_index]] = @saved.book.cast
    }
  }

  @turn_to(next)
}

fn Model.turn_to(edit self, index: Int) {
  @saved.open_at = index
  @recent.strip = :nothing
}

// Those who haven't been met in a new book are a surprise, so the model has to look.
fn saved_cast(tab: BrowserTab) -> List<Sense> {
  bookmark = json.decode<Bookmark>(read_save(tab))
  Word.all.map(word => bookmark.book.cast.sense(word))
}

fn expect_book(tab: BrowserTab, model: Model) {
  Saved { book, open_at, endings, number, shelf, .. } = model.saved
  expect open_book(tab) == "Book {number}" and tab.is_visible("Shelf {shelf.size}/12")
  page = book.pages[open_at]
  expect title(tab) == page.title
  expect printed(tab) == page.sentences().map(sentence => sentence.plain_text())
  expect tab.texts(css(".page-number[aria-current=page]")) == ["{open_at + 1}"]
  expect page_count(tab) == book.pages.size
  expect meanings(tab) == book.met().map(word => copy book.cast[Int(word)].label)
  expect pinned(tab) == book.met().filter(word => book.pins.has(word)).map(word => copy word.name)
  expect tab.is_enabled("Undo") == not model.recent.history.is_empty()
  expect tab.is_enabled("Next page") == (open_at < ending_index)
  expect tab.is_visible("Tell it again from here") == (open_at < book.pages.size - 1)
  expect tab.is_visible("Try another ending") == (open_at == ending_index)
  expect tab.is_visible("Endings {endings.size}/5")
}

fn expect_shelf(tab: BrowserTab, model: Model) {
  expect covers(tab) == model.saved.shelf.map(it => {
    count = it.book.pages.size
    "Book {it.number}, {it.book.pages[count - 1].title}, {count} pages"
  })
}

fn expect_album(tab: BrowserTab, model: Model) {
  if model.saved.endings.is_empty() { return }

  open_album(tab)
  for ending, cast in model.saved.endings {
    place = album_place(ending)
    figures = tab.count(css("{place} .actor"))
    expect figures >= ending.words().size
    expect tab.count(css("{place} :is({cast.map(actor).join(", ")})")) == figures
  }

  tab.click("Back to the book")
}

fn expect_strip(tab: BrowserTab, model: Model) {
  Saved { book, open_at, .. } = model.saved
  changed: List<Sense> = if model.recent.strip is :dominoes(senses) { senses } else { [] }
  expect tab.texts(css(".domino b")).sorted()
    == changed.map(sense => "The {sense.word.name} is {sense.label}").sorted()
  expect tab.texts(css(".member.changed b")) == changed.map(sense => copy sense.word.name)
  expect tab.has_text(css("#news"), "No other ending")
    == (model.recent.strip is :no_other_ending(_))
  if model.recent.strip is :no_other_ending(named) {
    expect tab.has_text(css("#news"), blame_for(named))
    expect tab.count(css("#news button, .obstacle")) == 0
    return
  }

  :objection(wanted, sentence, pins) = model.recent.strip else {
    expect tab.count(css(".objection, .obstacle")) == 0
    return
  }

  page = sentence / 3
  quoted = book.pages[page].sentences()[sentence % 3].plain_text()
  expect tab.texts(css(".why b, .why blockquote"))
    == ["The {wanted.word.name} can’t be {wanted.label}! Page {page + 1} says:", quoted]
  expect tab.texts(css(".obstacle")) == if page == open_at { [quoted] } else { [] }
  expect tab.is_visible("Show me") == (page != open_at)
  expect tab.is_visible("Unpin and try again") == not pins.is_empty()
  expect tab.is_visible("Tell it my way") == pins.is_empty()

  (_, blame) = tab.texts(css(".why small")).join("").cut('.')
  expect blame == blame_for(pins)
}

fn blame_for(pins: [Word]) -> Text {
  names = pins.map(pin => "the {pin.name}").join(" and ")
  match pins.size {
    0 => ""
    1 => " The pin on {names} is in the way."
    else => " The pins on {names} are in the way."
  }
}
