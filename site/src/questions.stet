// What the reader is asked before a book is begun or given away.
import widgets/dialog
import ./reader
import ./rules/another_ending
import ./rules/bookmark { Beginning, ShelfMove, Shelved }
import ./rules/cast { Cast }
import ./rules/reasons { Refusal }

// A book that's to be begun, and the number of the one that was open when the reader asked for it.
pub data Request { shown: Int, beginning: Beginning }

// Where the reader chose a book to give away, in pixels from the screen's top left corner.
pub data Tap { x: F64, y: F64 }

// All that needs a yes. Taking a book down doesn't.
pub type Question =
  | begin(Request)
  | make_room(request: Request, shelved: Shelved, tap: Tap)
  | give_away(shelved: Shelved, tap: Tap)

// The move that a yes makes.
pub fn Question.move(self) -> ShelfMove {
  match self {
    :begin(request) => :begin(request.shown, request.beginning, none)
    :make_room(request, shelved, _) => :begin(request.shown, request.beginning, shelved)
    :give_away(shelved, _) => :give_away(shelved)
  }
}

pub fn Question.tap(self) -> Tap? {
  match self {
    :begin(_) => none
    :make_room(_, _, tap) | :give_away(_, tap) => tap
  }
}

// The yes-or-no question that's open.
pub var asked: Question? = none

// The request that the full shelf is open for. It stays open behind a question about one of its
// books, so that "Keep it" goes back to the choice.
pub var waiting_for_room: Request? = none

// A question goes once another tab has moved a book that it's about, even if that's put back.
task withdraw_question {
  run while @asked is some(question) and not reader.has_in_place(question.move())

  ask.stop()
  @asked = none
}

task stop_waiting_for_room {
  run while @waiting_for_room is some(request)
    and (request.shown != reader.number or not reader.needs_room)

  back_out()
}

// Every book has the same first page, but those who are met after it are a surprise.
pub fn start_new_book() {
  casts = Cast().variations([:seal, :crane, :mouse, :fan, :ruler])
  begin(:afresh(casts[Random.below(casts.size)]))
}

pub fn tell_again_from_here() { begin(:retold(reader.open_at + 1)) }

pub fn tell_my_way(refusal: Refusal) { begin(:my_way(refusal.page, refusal.wanted)) }

// A refusal comes before any question, so that no book is given away for nothing.
pub fn try_another_ending() {
  match another_ending.verdict(reader.book) {
    :allowed => begin(:another_ending)
    :blocked(pins) => reader.refuse_another_ending(pins)
    :hopeless => reader.refuse_another_ending([])
  }
}

fn begin(beginning: Beginning) {
  request = Request { shown: reader.number, beginning }
  if reader.needs_room { @waiting_for_room = request } else { ask(:begin(request)) }
}

pub fn make_room(shelved: Shelved, tap: Tap) {
  if @waiting_for_room is some(request) { ask(:make_room(request, shelved, tap)) }
}

pub fn back_out() { @waiting_for_room = none }

pub fn give_away(shelved: Shelved, tap: Tap) { ask(:give_away(shelved, tap)) }

action ask(question: Question) {
  skip if running

  @asked = question
  is_sure = await agrees_to(question)
  @asked = none
  if not is_sure { return }

  @waiting_for_room = none
  move = question.move()
  is_made = reader.rearrange(move)

  // The button that asked for a retelling isn't on the copy's page, and can't keep the focus.
  if is_made and move is :begin(_, beginning, _) and beginning is not :afresh(_) {
    await next_draw()
    Window.focus(if beginning is :my_way(_, _) { "news" } else { "book-number" })
  }
}

pub fn agrees_to(question: Question) -> Bool {
  Wording { title, detail, accept } = wording_of(question)
  is_giving = question is not :begin(_)
  await dialog.confirm(
    title,
    detail: detail,
    accept: accept,
    decline: if is_giving { "Keep it" } else { "Keep reading" },
    is_destructive: is_giving,
  )
}

data Wording { title: Text, detail: Text, accept: Text }

fn wording_of(question: Question) -> Wording {
  match question {
    :begin(Request { shown, beginning }) => Wording {
      title: title_for(beginning),
      detail: if reader.is_worth_shelving {
        "Book {shown} will go on the shelf, just as it is.{warning_for(beginning)}"
      } else {
        "Book {shown} has only its first page, so it will be let go."
      },
      accept: if beginning is :afresh(_) { "Start again" } else { "Tell it again" },
    }
    :make_room(Request { shown, beginning }, shelved, _) => parting(
      shelved,
      " Book {shown} will go on the shelf, and a new book will begin.{warning_for(beginning)}",
    )
    :give_away(shelved, _) => parting(shelved, "")
  }
}

fn title_for(beginning: Beginning) -> Text {
  match beginning {
    :afresh(_) => "Start a new book?"
    :retold(kept) => "Tell it again from page {kept}, in a new book?"
    :my_way(_, wanted) => "Tell it with {wanted.label}, in a new book?"
    :another_ending => "Try another ending, in a new book?"
  }
}

fn warning_for(beginning: Beginning) -> Str {
  if beginning is :another_ending { " In the new book, some words may change meaning." } else { "" }
}

fn parting(shelved: Shelved, afterward: Str) -> Wording {
  Wording {
    title: "Give away Book {shelved.number}?",
    detail: "“{shelved.cover().title}” will be gone for good.{afterward}",
    accept: "Give it away",
  }
}
