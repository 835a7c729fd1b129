// What a reader can really see and reach, which takes a browser with layout.
import test_tabs { BrowserTab, css, open_tab }
import ./helpers {
  Control, actor, casts_for, drawn, is_on_screen, open_on_screen, saved_text, target_for,
  turn_pages, write_save,
}
import ./rules/story { Page }
import ./rules/words { Sense }

with test_tabs

test "tapping the seal that peeps out from behind the pitcher switches the seal" {
  tab = open_tab("/")
  tab.set_reduced_motion(true)
  turn_pages(tab, 1)
  tab.point_at(css("svg[role=img]"), 594.0, 420.0)
  tab.pointer_down()
  tab.pointer_up()
  expect tab.texts(css(".domino b")).first() == "The seal is a seal from the sea"
}

// A tap goes to the shape that's on top, so this leaves it to the figure that can be seen there.
test "in every picture, no unseen part of a figure lies over another figure" {
  set_time_limit(5m)
  page = each(Page.all)
  tab = open_tab("/")
  tab.set_reduced_motion(true)

  casts = casts_for(page)
  write_save(tab, saved_text(page, casts[0]))
  words = drawn(tab).map(sense => sense.word)
  var seen = Set<List<Sense>>()
  for cast in casts {
    // Casts that differ only in those who aren't in the picture have the same one.
    senses = words.map(word => cast.sense(word))
    if seen.has(senses) { continue }

    write_save(tab, saved_text(page, cast))
    for sense in senses { expect_to_cover_nobody(tab, sense) }
    seen.add(senses)
  }
}

fn expect_to_cover_nobody(tab: BrowserTab, sense: Sense) {
  unseen = css("{actor(sense)} :is([fill=transparent], [stroke=transparent], [opacity='0'])")
  if tab.count(unseen) == 0 { return }

  figures = tab.bounding_boxes(css(".actor"))
  at = figures.find(tab.bounding_box(css(actor(sense)))) else panic("it's one of the figures")
  covers = tab.bounding_boxes(unseen).any(shape => figures[..at].any(it => it.overlaps(shape)))
  expect (sense, covers) == (sense, false)
}

test "on a phone, a tap that's refused brings the reason onto the screen" {
  tab = open_tab("/")
  tab.resize(390, 664)
  turn_pages(tab, 7)
  tab.click("Page 1")
  tab.click(css(actor(:furry_bat)))
  expect is_on_screen(tab.bounding_box(css(".objection")), 390, 664)
}

test "on any screen, a refusal is seen wherever it was asked for, and so is its sentence" {
  set_time_limit(2m)
  (width, height) = each((320, 568), (390, 664), (844, 390), (768, 950), (1280, 560))
  target = target_for(each(Control.all), :paper_crane)

  // With the wooden bat pinned, the crane that flew the ferry's rope can't be anything else.
  tab = open_on_screen(width, height)
  tab.click("Make the bat a wooden bat")
  turn_pages(tab, 6)
  tab.click("Pin the bat")

  // The second refusal is the same as the first, and comes after the reader has scrolled away.
  for _ in 0..2 {
    tab.hover(css("h1"))
    tab.click(target)
    expect is_on_screen(tab.bounding_box(css(".objection")), width, height)
  }

  tab.hover("Pin the ruler")
  tab.click("Show me")
  expect is_on_screen(tab.bounding_box(css(".obstacle")), width, height)
}

test "on any screen, a refusal of another ending is brought into sight, each time" {
  set_time_limit(2m)
  (width, height) = each((320, 568), (375, 667), (844, 390), (1280, 560))
  tab = open_on_screen(width, height)
  turn_pages(tab, 7)
  tab.click("Pin the bat")
  for _ in 0..2 {
    tab.hover(css("h1"))
    tab.click("Try another ending")
    refusal = tab.bounding_box(css(".objection", showing: "The pin on the bat"))
    expect is_on_screen(refusal, width, height)
  }
}

test "no screen scrolls sideways" {
  set_time_limit(2m)
  tab = open_tab("/")
  tab.set_reduced_motion(true)
  turn_pages(tab, 7)
  tab.click("Make the bat a wooden bat")
  for width in [320, 390, 560, 561, 860, 861, 1050, 1051, 1280] {
    tab.resize(width, 700)
    expect (width, tab.overflows_horizontally(css("html"))) == (width, false)
  }
}

test "a word stays raised wherever the pointer rests on it, even at its bottom edge" {
  tab = open_tab("/")
  tab.set_reduced_motion(true)
  word = css(".word.of-trunk")
  height = tab.bounding_box(word).height
  tab.point_at(word, 20.0, height - each(0.6, 1.0, 1.4, 2.0, 10.0))
  expect tab.texts(css(".word:hover")) == ["trunk"]
}
