import ../art/strokes { Inked }
import ../rules/cast { Cast }
import ../rules/story { Page }
import ./barn

pub view Picture(page: Page, cast: Cast) {
  <svg viewBox="0 0 800 560" role="img" aria-label={description(page, cast)}>
    <Inked>
      match page {
        :rafters => <barn.Rafters cast={cast}/>
        else => {}
      }
    </Inked>
  </svg>
}

fn description(page: Page, cast: Cast) -> Text {
  "A picture of: " + page.words().map(word => cast.sense(word).label).join(", ")
}
