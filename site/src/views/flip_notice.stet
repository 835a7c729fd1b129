// Says which words flipped, until the reader has had their reasons in sight.
import page { Rect }
import viewport
import ../reader
import ../rules/words { Word }

// Every domino is a reason, except for a switch that the reader asked for.
const first_reason = "#news .domino:not(.asked)"

pub view FlipNotice(words: [Word]) {
  var tapped: Rect? = none
  var is_seen = false

  task watch_reasons {
    run while not @is_seen
    restart on viewport.height

    await next_draw()
    if Sight.has_reasons() {
      @is_seen = true
      return
    }

    @tapped = page.rect(reader.last_tapped)
    await page.watch_rect(first_reason, _ => @is_seen = Sight.has_reasons())
  }

  fn show_reasons() {
    @is_seen = true
    Window.scroll_into_view("news")
    Window.focus("news")
  }

  if not @is_seen and @tapped is some(box) {
    <button
      class="flip-notice"
      class.high={box.y + box.height / 2.0 > F64(viewport.height) / 2.0}
      class.right={box.x + box.width / 2.0 < F64(viewport.width) / 2.0}
      on.click={show_reasons()}
    >
      <span>"The {listed(words)} flipped."</span> " " <b>"Why?"</b>
    </button>
  }
}

// This is a port so that the long tests can do without layout, which only Chromium has.
pub port Sight {
  has_reasons() -> Bool
}

pub data RealSight {}

pub RealSight is Sight {
  // They're all on the screen, or else they fill it.
  fn has_reasons(self) -> Bool {
    (some(list), some(first)) = (page.rect("#news ol"), page.rect(first_reason)) else return true

    // A domino pokes out of the list as it topples, which doesn't count.
    (top, bottom) = (max(first.y, list.y).round(), (list.y + list.height).round())
    (high, low) = (page.rect("#save-warning")?.height else 0.0, F64(Window.size().1))
    (top >= high and bottom <= low) or (top <= high and bottom >= low)
  }
}

fn listed(words: [Word]) -> Text {
  names = words.map(word => word.name)
  last = names.size - 1
  if last == 0 { names[0] } else { "{names[..last].join(", the ")} and the {names[last]}" }
}

expect listed([:bat]) == "bat"
expect listed([:seal, :bat, :fan]) == "seal, the bat and the fan"
