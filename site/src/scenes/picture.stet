import ../art/strokes { Inked }
import ../rules/cast { Cast }
import ../rules/story { Page }
import ./barn
import ./garden
import ./hall
import ./lake
import ./river
import ./wood
import ./yard

pub view Picture(page: Page, cast: Cast) {
  <svg viewBox="0 0 800 560" role="img" aria-label={description(page, cast)}>
    <Inked>
      match page {
        :rafters => <barn.Rafters cast={cast}/>
        :pancakes => <yard.Pancakes cast={cast}/>
        :delivery => <yard.Delivery cast={cast}/>
        :runaway => <yard.Runaway cast={cast}/>
        :airlift => <river.Airlift cast={cast}/>
        :ferry => <river.Ferry cast={cast}/>
        :ride => <river.Ride cast={cast}/>
        :whiskers => <wood.Whiskers cast={cast}/>
        :umbrella => <wood.Umbrella cast={cast}/>
        :thunder => <wood.Thunder cast={cast}/>
        :oars => <lake.Oars cast={cast}/>
        :socket => <lake.Socket cast={cast}/>
        :gale => <lake.Gale cast={cast}/>
        :wishes => <hall.Wishes cast={cast}/>
        :handshake => <hall.Handshake cast={cast}/>
        :dance => <hall.Dance cast={cast}/>
        :portrait => <hall.Portrait cast={cast}/>
        :home_run => <garden.HomeRun cast={cast}/>
        :seesaw => <garden.Seesaw cast={cast}/>
        :cocoa => <garden.Cocoa cast={cast}/>
        :hiding => <garden.Hiding cast={cast}/>
        :fountain => <garden.Fountain cast={cast}/>
      }
    </Inked>
  </svg>
}

fn description(page: Page, cast: Cast) -> Text {
  "A picture of: " + page.words().map(word => cast.sense(word).label).join(", ")
}
