import icons { Icon }
import widgets/dialog
import ../reader
import ./endings { Endings }

pub view Toolbar() {
  <div class="toolbar">
    <button disabled={not reader.can_undo} on.click={reader.undo_last()}>
      <Icon name={icons.undo_2}/>"Undo"
    </button>
    <Endings/>
    <button class.inviting={reader.is_at_end} on.click={start_over()}>
      <Icon name={icons.book_open}/>"New book"
    </button>
  </div>
  <dialog.ConfirmDialog/>
}

action start_over() {
  skip if running

  is_sure = reader.book.is_finished()
    or await dialog.confirm(
      "Start a new book?",
      detail: "This one isn’t finished, and its pages won’t be kept.",
      accept: "Start again",
      decline: "Keep reading",
    )
  if is_sure { reader.start_new_book() }
}
