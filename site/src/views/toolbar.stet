import icons { Icon }
import widgets/dialog
import ../reader
import ./endings { Endings }

pub view Toolbar() {
  <div class="toolbar">
    <button disabled={not reader.can_undo} on.click={reader.undo_last()}>
      <Icon name={icons.undo_2}/>"Undo"
    </button>
    <Endings/>
    <button class.inviting={reader.is_at_end} on.click={start_over()}>
      <Icon name={icons.book_open}/>"New book"
    </button>
  </div>
  <dialog.ConfirmDialog/>
}

action start_over() {
  skip if running

  detail = if reader.book.is_finished() {
    "This one’s ending stays in the album, but its pages won’t be kept."
  } else {
    "This one isn’t finished, and its pages won’t be kept."
  }

  is_sure = await dialog.confirm(
    "Start a new book?",
    detail: detail,
    accept: "Start again",
    decline: "Keep reading",
  )
  if is_sure { reader.start_new_book() }
}
