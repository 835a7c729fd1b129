// Shows the question that's being asked. One about giving a book away keeps to the roomier side of
// the tap that raised it, so the child has to move to say yes.
import viewport
import widgets/dialog
import ../questions

pub view QuestionDialog() {
  live tap = questions.asked?.tap()

  <div
    class="question"
    class.aside={@tap is not none}
    class.high={@tap is some(it) and it.y > F64(viewport.height) / 2.0}
    class.right={@tap is some(it) and it.x < F64(viewport.width) / 2.0}
    style.--x="{@tap?.x else 0.0}px"
    style.--y="{@tap?.y else 0.0}px"
  >
    <dialog.ConfirmDialog/>
  </div>
}
