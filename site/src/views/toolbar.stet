import icons { Icon }
import ../questions
import ../reader
import ./bookcase { Shelf }
import ./endings { Endings }

pub view Toolbar() {
  <div class="toolbar">
    <button disabled={not reader.can_undo} on.click={reader.undo_last()}>
      <Icon name={icons.undo_2}/>"Undo"
    </button>
    <Endings/>
    <Shelf/>
    <button class.inviting={reader.is_at_end} on.click={questions.start_new_book()}>
      <Icon name={icons.book_open}/>"New book"
    </button>
  </div>
}
