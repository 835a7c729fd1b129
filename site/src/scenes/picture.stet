import ../art/strokes { Inked }
import ../rules/cast { Cast }
import ../rules/story { Page }
import ../rules/words { Word }
import ./barn
import ./garden
import ./hall
import ./lake
import ./river
import ./stage { stage }
import ./wood
import ./yard

// The words in `changed` come out of puffs of smoke, one after another.
pub view Picture(page: Page, cast: Cast, changed: [Word] = [], on.tap: Word) {
  live scene = stage(cast, changed, on.tap: on.tap(value))

  <svg viewBox="0 0 800 560" role="img" aria-label={description(page, cast)}>
    <Inked>
      match page {
        :rafters => <barn.Rafters stage={@scene}/>
        :pancakes => <yard.Pancakes stage={@scene}/>
        :delivery => <yard.Delivery stage={@scene}/>
        :runaway => <yard.Runaway stage={@scene}/>
        :airlift => <river.Airlift stage={@scene}/>
        :ferry => <river.Ferry stage={@scene}/>
        :ride => <river.Ride stage={@scene}/>
        :whiskers => <wood.Whiskers stage={@scene}/>
        :umbrella => <wood.Umbrella stage={@scene}/>
        :thunder => <wood.Thunder stage={@scene}/>
        :oars => <lake.Oars stage={@scene}/>
        :socket => <lake.Socket stage={@scene}/>
        :gale => <lake.Gale stage={@scene}/>
        :wishes => <hall.Wishes stage={@scene}/>
        :handshake => <hall.Handshake stage={@scene}/>
        :dance => <hall.Dance stage={@scene}/>
        :portrait => <hall.Portrait stage={@scene}/>
        :home_run => <garden.HomeRun stage={@scene}/>
        :seesaw => <garden.Seesaw stage={@scene}/>
        :cocoa => <garden.Cocoa stage={@scene}/>
        :hiding => <garden.Hiding stage={@scene}/>
        :fountain => <garden.Fountain stage={@scene}/>
      }
    </Inked>
  </svg>
}

fn description(page: Page, cast: Cast) -> Text {
  "A picture of: " + page.words().map(word => cast.sense(word).label).join(", ")
}
