// A button that counts the endings found so far, and opens an album of them.
import icons { Icon }
import widgets/dialog
import ../reader
import ../rules/story { Page }
import ../scenes/snapshot { Snapshot }

const all_endings: List<Page> = Page.all.filter(page => page.is_ending())

pub view Endings() {
  var is_open = false

  <button on.click={@is_open = true}>
    <Icon name={icons.star}/>"Endings {reader.endings.size}/{all_endings.size}"
  </button>
  if @is_open {
    <dialog.Dialog class="album" aria-label="Your endings" on.close={@is_open = false}>
      <h2>"Your endings"</h2>
      <ul>
        for ending in all_endings { <Ending page={ending}/> }
      </ul>
      <button class="primary" on.click={@is_open = false}>"Back to the book"</button>
    </dialog.Dialog>
  }
}

view Ending(page: Page) {
  <li>
    if reader.endings.has(page) and reader.cast_of(page) is some(cast) {
      <div class="frame"><Snapshot page={page} cast={cast}/></div>
      <b class="found">{page.title}</b>
    } else {
      <div class="frame missing">"?"</div>
      <span class="clue">{clue(page)}</span>
    }
  </li>
}

table clue(ending: Page) -> Str {
  :home_run => "Give a queen something to swing."
  :seesaw   => "Bring two long, thin bits of wood."
  :cocoa    => "Bring a jug to a queen."
  :hiding   => "No queen, and a trunk with room inside."
  else      => "An elephant, a jug and no queen."
}
