// Every page's picture, with every cast that could be reading it.
import test_tabs { BrowserTab, css, open_tab }
import ./helpers {
  actor, casts_for, count_mirrored, has_drawing, meanings, met_by, printed, saved_text, title,
  write_save,
}
import ./rules/cast { Cast }
import ./rules/story { Page }
import ./rules/words { Ability, Sense, Word }

with test_tabs

test "each picture shows its cast doing what the page says, with no writing mirrored" {
  set_time_limit(5m)
  page = each(Page.all)
  (met, casts) = (met_by(page), casts_for(page))
  expect casts.size > 0

  tab = open_tab("/")
  for cast in casts {
    write_save(tab, saved_text(page, cast))
    expect title(tab) == page.title
    expect_actors(tab, met.map(word => cast.sense(word)))
    expect_deeds(tab, page, cast)
    expect_places(tab, page, cast)
    expect_props(tab, page, cast)

    // A letter or a digit is either text, or a path that has this class.
    expect (page, count_mirrored(tab, ":is(text, .lettering)")) == (page, 0)
  }
}

// Everyone whom the page names is drawn once, in the sense that's on their card. The others who
// have been met may look on, and nobody else is there.
fn expect_actors(tab: BrowserTab, met: [Sense]) {
  drawn = met.filter(sense => has_drawing(tab, actor(sense), sense))
  expect tab.count(css(".actor")) == drawn.size
  expect meanings(tab) == met.map(sense => copy sense.label)

  text = printed(tab).join(" ")
  named = met.filter(sense => text.contains(sense.word.name))
  expect named.size > 0 and named.filter(sense => not drawn.has(sense)) == []
  expect tab.attribute(css("svg[role=img]"), "aria-label")
    == "A picture of: " + named.map(sense => sense.label).join(", ")
}

// What the page's sentences have each sense do, whenever it's in the cast.
table deeds(page: Page) -> List<(Sense, Ability)> {
  :rafters   => [(:furry_bat, :snore), (:ballplayer, :snore), (:jug, :pour), (:elephant, :pour)]
  :pancakes  => [(:furry_bat, :eat), (:sea_seal, :eat)]
  :delivery  => [(:elephant, :hold), (:sea_seal, :clap), (:ballplayer, :clap)]
  :airlift   => [(:bird_crane, :hold), (:tower_crane, :hold)]
  :ferry     => [(:bird_crane, :fly), (:furry_bat, :fly)]
  :whiskers  => [(:furry_mouse, :whiskers), (:sea_seal, :whiskers)]
  :umbrella  => [(:bird_crane, :hold), (:tower_crane, :hold), (:furry_mouse, :sneeze), (:ballplayer, :sneeze)]
  :thunder   => [(:furry_mouse, :squeal), (:sea_seal, :squeal)]
  :oars      => [(:sports_fan, :row), (:ballplayer, :row)]
  :socket    => [(:electric_fan, :plug), (:computer_mouse, :plug)]
  :gale      => [(:electric_fan, :blow), (:elephant, :blow)]
  :wishes    => [(:measuring_stick, :wooden), (:wooden_bat, :wooden)]
  :handshake => [(:queen, :shake_hands), (:sports_fan, :shake_hands)]
  :dance     => [(:queen, :dance), (:sports_fan, :dance)]
  :home_run  => [(:ballplayer, :throw), (:queen, :hold)]
  :cocoa     => [(:jug, :pour), (:queen, :drink), (:furry_bat, :fly)]
  :fountain  => [(:elephant, :pour)]
  :runaway or :ride or :portrait or :seesaw or :hiding => []
}

fn expect_deeds(tab: BrowserTab, page: Page, cast: Cast) {
  done = deeds(page).filter(((sense, _)) => cast.has(sense))
  expect tab.count(css(".actor[data-doing]")) == done.size
  for (sense, ability) in done {
    expect tab.attribute(css(actor(sense)), "data-doing") == ability.name
  }
}

// Where a figure's feet are, and how tall it's drawn.
data Place { x: F64, y: F64, height: F64 }

fn place(tab: BrowserTab, sense: Sense) -> Place {
  transform = tab.attribute(css(actor(sense)), "transform") else panic("an actor has a place")
  numbers =
    transform.replace("(", " ").replace(")", " ").words().list().filter_map(it => it.to_float())
  [x, y, scale] = numbers else panic("an actor is moved and scaled")
  Place { x, y, height: scale * F64(sense.height) }
}

type Relation = above | ahead_of | taller_than | behind

fn relations(page: Page, cast: Cast) -> List<(Word, Relation, Word)> {
  match page {
    :rafters => [(:bat, :above, :pitcher)]
    :delivery => [(:seal, :above, :trunk), (:trunk, :taller_than, :seal)]
    :runaway => [(:seal, :behind, :pitcher), (:pitcher, :taller_than, :seal)]
    :airlift => [(:pitcher, :ahead_of, :crane), (:crane, :taller_than, :pitcher)]
    :ferry if cast.has(:furry_bat) => [(:bat, :above, :crane)]
    :ferry => [(:crane, :above, :bat)]
    :ride => [(:crane, :above, :trunk), (:trunk, :taller_than, :crane)]
    :whiskers if cast.has(:furry_mouse) => [(:mouse, :ahead_of, :seal)]
    :whiskers => [(:seal, :ahead_of, :mouse)]
    :wishes => [(:ruler, :taller_than, :pitcher)]
    :home_run => [(:bat, :above, :ruler), (:bat, :ahead_of, :pitcher)]
    :seesaw => [(:ruler, :above, :bat), (:mouse, :above, :ruler), (:seal, :above, :ruler)]
    :hiding => [(:mouse, :above, :trunk), (:trunk, :taller_than, :mouse)]
    else => []
  }
}

fn expect_places(tab: BrowserTab, page: Page, cast: Cast) {
  for (first, relation, second) in relations(page, cast) {
    (a, b) = (cast.sense(first), cast.sense(second))
    holds = match relation {
      :above => place(tab, a).y < place(tab, b).y
      :ahead_of => place(tab, a).x > place(tab, b).x
      :taller_than => place(tab, a).height > place(tab, b).height
      :behind => tab.count(css("{actor(a)} ~ {actor(b)}")) == 1
    }

    expect (a, relation, b, holds) == (a, relation, b, true)
  }
}

// Things that are only in a picture for some casts, with the senses that each bring one.
table props(page: Page) -> List<(Text, List<Sense>)> {
  :rafters   => [(css(".stream"), [:jug, :elephant]), (noise("Zzz…"), [:furry_bat, :ballplayer])]
  :pancakes  => [(noise("5 eaten"), [:furry_bat, :sea_seal]), (noise("Yum!"), [:furry_bat, :sea_seal])]
  :delivery  => [(noise("Clap clap!"), [:sea_seal, :ballplayer])]
  :umbrella  => [(noise("Atishoo!"), [:furry_mouse, :ballplayer])]
  :thunder   => [(noise("Eeeek!"), [:furry_mouse, :sea_seal]), (noise("(not a peep)"), [:wax_seal])]
  :oars      => [(css(".oar"), [:sports_fan, :ballplayer])]
  :socket    => [(css(".gust"), [:electric_fan]), (css(".sail.full"), [:electric_fan])]
  :gale      => [(css(".gust"), [:electric_fan, :elephant])]
  :wishes    => [(noise("Knock knock!"), [:measuring_stick, :wooden_bat])]
  :dance     => [(noise("(not one step)"), [:electric_fan])]
  :whiskers  => [(noise("Twitch, twitch"), [:furry_mouse, :sea_seal])]
  :handshake => [(noise("Er…"), [:queen, :sports_fan])]
  :cocoa     => [(noise("Slurp!"), [:queen])]
  else       => []
}

fn noise(text: Str) -> Text { css(".noise", text: text) }

fn expect_props(tab: BrowserTab, page: Page, cast: Cast) {
  for (prop, senses) in props(page) {
    expect tab.count(prop) == senses.count(sense => cast.has(sense))
  }
}
