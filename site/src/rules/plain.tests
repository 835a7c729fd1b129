// The story, written out a second time from its English, for tests to compare with. It names senses
// outright, and must not use the needs, abilities or heights that it's there to check.
import ./story { Page }
import ./words { Sense }

// Whether each of the page's sentences makes sense. A cast is its senses, in the order of `Word`.
pub fn makes_sense(page: Page, cast: [Sense]) -> List<Bool> {
  [bat, pitcher, trunk, seal, crane, mouse, fan, ruler] = cast else panic("there are eight words")
  (second, third) = match page {
    :rafters =>
      ((bat == :furry_bat) != (pitcher == :ballplayer), pitcher == :jug or trunk == :elephant)
    :pancakes => (true, (seal, bat) is (:sea_seal, :furry_bat) | (:wax_seal, :wooden_bat))
    :delivery => (trunk == :elephant, seal == :sea_seal or pitcher == :ballplayer)
    :runaway => (true, seal == :wax_seal or pitcher == :ballplayer)
    :airlift => (crane == :tower_crane or (crane, pitcher) is (:bird_crane, :jug), true)
    :ferry => (true, (crane == :bird_crane) != (bat == :furry_bat))
    :ride => (crane == :paper_crane or (crane == :bird_crane and trunk != :chest), true)
    :whiskers => (true, (mouse, seal) is (:furry_mouse, :wax_seal) | (:computer_mouse, :sea_seal))
    :umbrella => (crane != :paper_crane, mouse == :furry_mouse or pitcher == :ballplayer)
    :thunder => (true, (mouse, seal) is (:furry_mouse, :sea_seal) | (:computer_mouse, :wax_seal))
    :oars => (fan == :sports_fan or pitcher == :ballplayer, true)
    :socket =>
      ((fan, mouse) is (:electric_fan, :furry_mouse) | (:sports_fan, :computer_mouse), true)
    :gale => (true, fan == :electric_fan or trunk == :elephant)
    :wishes => (ruler == :queen or pitcher == :jug, ruler == :measuring_stick or bat == :wooden_bat)
    :handshake => ((ruler, fan) is (:queen, :electric_fan) | (:measuring_stick, :sports_fan), true)
    :dance => (true, (ruler, fan) is (:queen, :sports_fan) | (:measuring_stick, :electric_fan))
    :portrait => (true, true)
    :home_run => (pitcher == :ballplayer, ruler == :queen and bat == :wooden_bat)
    :seesaw => (ruler == :measuring_stick and bat == :wooden_bat, true)
    :cocoa => (pitcher == :jug and ruler == :queen, bat == :furry_bat)
    :hiding => (trunk != :elephant, true)
    :fountain => (trunk == :elephant, true)
  }

  // A chapter's opening sentence asks nothing.
  [true, second, third]
}

// Each chapter's pages, with the one that's preferred first.
const chapters: List<List<Page>> = [
  [:rafters],
  [:pancakes, :delivery, :runaway],
  [:airlift, :ferry, :ride],
  [:whiskers, :umbrella, :thunder],
  [:oars, :socket, :gale],
  [:wishes, :handshake, :dance],
  [:portrait],
  [:home_run, :seesaw, :cocoa, :hiding, :fountain],
]

pub fn page_to_print(chapter: Int, cast: [Sense]) -> Page? {
  chapters[chapter].first_where(page => not makes_sense(page, cast).has(false))
}
