// What the reader is asked before a book is begun or given away.
import widgets/dialog
import ./reader
import ./rules/another_ending
import ./rules/bookmark { Beginning, ShelfMove, Shelved }
import ./rules/cast { Cast }
import ./rules/reasons { Refusal }

// The book that's to be begun once the reader has chosen one to give away, and the number of the
// one that was open when they asked for it.
pub var waiting_for_room: (Int, Beginning)? = none

// The move that the reader is being asked about.
var asked: ShelfMove? = none

// A place on the screen, in pixels from its top left corner.
pub data Spot { x: F64, y: F64 }

// Where the reader tapped to give a book away, if that's what the latest question was about.
pub var giving_tap: Spot? = none

// A question goes once another tab has moved a book that it's about, even if that's put back.
task withdraw_question {
  run while @asked is some(move) and not reader.has_in_place(move)

  ask.stop()
  @asked = none
}

task stop_waiting_for_room {
  run while @waiting_for_room is some((shown, _))
    and (shown != reader.number or not reader.needs_room)

  back_out()
}

// Every book has the same first page, but those who are met after it are a surprise.
pub fn start_new_book() {
  casts = Cast().variations([:seal, :crane, :mouse, :fan, :ruler])
  begin(:afresh(casts[Random.below(casts.size)]))
}

pub fn tell_again_from_here() { begin(:retold(reader.open_at + 1)) }

pub fn tell_my_way(refusal: Refusal) { begin(:my_way(refusal.page, refusal.wanted)) }

// A refusal comes before any question, so that no book is given away for nothing.
pub fn try_another_ending() {
  match another_ending.verdict(reader.book) {
    :allowed => begin(:another_ending)
    :blocked(pins) => reader.refuse_another_ending(pins)
    :hopeless => reader.refuse_another_ending([])
  }
}

fn begin(beginning: Beginning) {
  if reader.needs_room {
    @waiting_for_room = (reader.number, beginning)
  } else {
    ask(:begin(reader.number, beginning, none), none)
  }
}

pub fn give_away(shelved: Shelved, tap: Spot) { ask(:give_away(shelved), tap) }

pub fn make_room(giving_away: Shelved, tap: Spot) {
  if @waiting_for_room is some((shown, beginning)) {
    ask(:begin(shown, copy beginning, copy giving_away), tap)
  }
}

pub fn back_out() { @waiting_for_room = none }

action ask(move: ShelfMove, tap: Spot?) {
  skip if running

  @asked = move
  @giving_tap = tap
  is_sure = await agrees_to(move)
  @asked = none
  if is_sure {
    @waiting_for_room = none
    is_made = reader.rearrange(move)

    // The button that asked for a retelling isn't on the copy's page, and can't keep the focus.
    if is_made and move is :begin(_, beginning, _) and beginning is not :afresh(_) {
      await next_draw()
      Window.focus(if beginning is :my_way(_, _) { "news" } else { "book-number" })
    }
  }
}

pub fn agrees_to(move: ShelfMove) -> Bool {
  Question { title, detail, accept } = question_for(move)
  is_giving = move.removes() is not none
  await dialog.confirm(
    title,
    detail: detail,
    accept: accept,
    decline: if is_giving { "Keep it" } else { "Keep reading" },
    is_destructive: is_giving,
  )
}

data Question { title: Text, detail: Text, accept: Text }

fn question_for(move: ShelfMove) -> Question {
  match move {
    :begin(shown, beginning, none) => Question {
      title: title_for(beginning),
      detail: if reader.is_worth_shelving {
        "Book {shown} will go on the shelf, just as it is.{warning_for(beginning)}"
      } else {
        "Book {shown} has only its first page, so it will be let go."
      },
      accept: if beginning is :afresh(_) { "Start again" } else { "Tell it again" },
    }
    :begin(shown, beginning, some(shelved)) => parting(
      shelved,
      " Book {shown} will go on the shelf, and a new book will begin.{warning_for(beginning)}",
    )
    :give_away(shelved) => parting(shelved, "")
    :take_down(_) => panic("taking a book down needs no yes")
  }
}

fn title_for(beginning: Beginning) -> Text {
  match beginning {
    :afresh(_) => "Start a new book?"
    :retold(kept) => "Tell it again from page {kept}, in a new book?"
    :my_way(_, wanted) => "Tell it with {wanted.label}, in a new book?"
    :another_ending => "Try another ending, in a new book?"
  }
}

fn warning_for(beginning: Beginning) -> Str {
  if beginning is :another_ending { " In the new book, some words may change meaning." } else { "" }
}

fn parting(shelved: Shelved, afterward: Str) -> Question {
  Question {
    title: "Give away Book {shelved.number}?",
    detail: "“{shelved.cover().title}” will be gone for good.{afterward}",
    accept: "Give it away",
  }
}
