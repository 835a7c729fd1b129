// The open book's picture follows the cast as the reader plays. What each picture holds is tested
// in every_picture.tests.
import test_tabs { BrowserTab, css, open_tab }
import ./helpers {
  FullSight, actor, count_mirrored, doing, drawn, meanings, printed, tap_word, title, turn_pages,
}
import ./rules/story { Page }
import ./rules/words { Sense }
import ./views/flip_notice { Sight }

with test_tabs, Sight = FullSight {}

test "the first picture shows who snores and who pours" {
  tab = open_tab("/")
  expect drawn(tab) == [:furry_bat, :jug, :chest]
  expect doing(tab, :snore) == [:furry_bat] and doing(tab, :pour) == [:jug]

  tap_word(tab, "bat", 1)
  expect drawn(tab) == [:wooden_bat, :ballplayer, :elephant]
  expect doing(tab, :snore) == [:ballplayer] and doing(tab, :pour) == [:elephant]
  expect tab.attribute(css("svg[role=img]"), "aria-label")
    == "A picture of: a wooden bat, a baseball player, an elephant’s trunk"
}

test "a thing in the picture can be tapped, and goes round all its senses" {
  tab = open_tab("/")
  tab.click(css(actor(:chest)))
  expect doing(tab, :pour) == [:jug, :elephant]
  tab.click(css(actor(:elephant)))
  tab.click(css(actor(:tree)))
  expect drawn(tab) == [:furry_bat, :jug, :chest]
}

test "the pancakes are all eaten, or none of them are" {
  tab = open_tab("/")
  tap_word(tab, "bat", 1)
  turn_pages(tab, 1)
  expect tab.count(css(".pancake")) == 10 and tab.texts(css(".score")) == ["0 eaten", "0 eaten"]
  tap_word(tab, "seal", 1)
  expect tab.count(css(".pancake")) == 0 and tab.texts(css(".score")) == ["5 eaten", "5 eaten"]
  expect doing(tab, :eat) == [:furry_bat, :sea_seal]
}

test "whoever can fly tows the ferry" {
  tab = open_tab("/")
  tap_word(tab, "bat", 1)
  turn_pages(tab, 2)
  expect doing(tab, :fly) == [:bird_crane]
  tap_word(tab, "crane", 1)
  expect doing(tab, :fly) == [:furry_bat] and drawn(tab).has(:tower_crane)

  // The pages that were already read are redrawn too.
  tab.click("Page 1")
  expect drawn(tab) == [:furry_bat, :jug, :elephant]
}

test "the whiskers and the plug go to whoever has them" {
  tab = open_tab("/")
  turn_pages(tab, 3)
  expect doing(tab, :whiskers) == [:furry_mouse]
  turn_pages(tab, 1)
  expect doing(tab, :plug) == [:electric_fan] and tab.count(css(".gust")) == 1

  tap_word(tab, "fan", 1)
  expect doing(tab, :plug) == [:computer_mouse] and tab.count(css(".gust")) == 0
  tab.click("Previous page")
  expect doing(tab, :whiskers) == [:sea_seal]
}

test "there's an oar for each one who can row" {
  tab = open_tab("/")
  tap_word(tab, "bat", 1)
  turn_pages(tab, 4)
  expect doing(tab, :row) == [:ballplayer] and tab.count(css(".oar")) == 1
  tap_word(tab, "fan", 1)
  expect tab.count(css(".oar")) == 2
}

test "the fan's foam “1” reads the right way round when he faces left" {
  tab = open_tab("/")
  turn_pages(tab, 4)
  tab.click("Make the fan a sports fan")
  turn_pages(tab, 2)
  expect title(tab) == "Say Cheese!"

  // He faces left, so his green jersey and hat are mirrored.
  expect count_mirrored(tab, "[fill='#4aa653']") == 2
  expect tab.count(css("{actor(:sports_fan)} .lettering")) == 1
  expect count_mirrored(tab, ".lettering") == 0
}

// A page is turned before each choice, so this many reach the end.
type Choices = List<Sense> where it.size <= 8

test "whatever is chosen, each picture matches its page and the cast" (choices: Choices) {
  tab = open_tab("/")
  for sense in choices {
    choice = "Make the {sense.word.name} {sense.label}"
    if not tab.is_visible(css(".the-end")) { turn_pages(tab, 1) }
    if tab.is_visible(choice) { tab.click(choice) }
    expect_picture_to_match(tab)
  }
}

// Everyone whom the page names is drawn once, and nobody is drawn in a sense that they don't have.
fn expect_picture_to_match(tab: BrowserTab) {
  (labels, text) = (meanings(tab), printed(tab).join(" "))
  named = Sense.all.filter(sense => labels.has(sense.label) and text.contains(sense.word.name))
  expect named.size > 0
  for sense in named { expect count_actors(tab, [sense]) == 1 }

  expect count_actors(tab, Sense.all.filter(sense => not labels.has(sense.label))) == 0
}

fn count_actors(tab: BrowserTab, senses: [Sense]) -> Int {
  tab.count(css(senses.map(actor).join(", ")))
}
