import test_tabs { css, open_tab }
import ./helpers { doing, drawn, meanings, tap_word, turn_pages }
import ./rules/words { Sense, Word }

with test_tabs

test "the first picture shows who snores and who pours" {
  tab = open_tab("/")
  expect drawn(tab) == [:furry_bat, :jug, :chest]
  expect doing(tab, :snore) == [:furry_bat] and doing(tab, :pour) == [:jug]

  tap_word(tab, "bat", 1)
  expect drawn(tab) == [:wooden_bat, :ballplayer, :elephant]
  expect doing(tab, :snore) == [:ballplayer] and doing(tab, :pour) == [:elephant]
  expect tab.attribute(css("svg[role=img]"), "aria-label")
    == "A picture of: a wooden bat, a baseball player, an elephant’s trunk"
}

test "a thing in the picture can be tapped, and goes round all its senses" {
  tab = open_tab("/")
  tab.click(css("[data-sense=chest]"))
  expect doing(tab, :pour) == [:jug, :elephant]
  tab.click(css("[data-sense=elephant]"))
  tab.click(css("[data-sense=tree]"))
  expect drawn(tab) == [:furry_bat, :jug, :chest]
}

test "the pancakes are all eaten, or none of them are" {
  tab = open_tab("/")
  tap_word(tab, "bat", 1)
  turn_pages(tab, 1)
  expect tab.count(css(".pancake")) == 10 and tab.texts(css(".score")) == ["0 eaten", "0 eaten"]
  tap_word(tab, "seal", 1)
  expect tab.count(css(".pancake")) == 0 and tab.texts(css(".score")) == ["5 eaten", "5 eaten"]
  expect doing(tab, :eat) == [:furry_bat, :sea_seal]
}

test "whoever can fly tows the ferry" {
  tab = open_tab("/")
  tap_word(tab, "bat", 1)
  turn_pages(tab, 2)
  expect doing(tab, :fly) == [:bird_crane]
  tap_word(tab, "crane", 1)
  expect doing(tab, :fly) == [:furry_bat] and drawn(tab).has(:tower_crane)

  // The pages that were already read are redrawn too.
  tab.click("Page 1")
  expect drawn(tab) == [:furry_bat, :jug, :elephant]
}

test "the whiskers and the plug go to whoever has them" {
  tab = open_tab("/")
  turn_pages(tab, 3)
  expect doing(tab, :whiskers) == [:furry_mouse]
  turn_pages(tab, 1)
  expect doing(tab, :plug) == [:electric_fan] and tab.count(css(".gust")) == 1

  tap_word(tab, "fan", 1)
  expect doing(tab, :plug) == [:computer_mouse] and tab.count(css(".gust")) == 0
  tab.click("Previous page")
  expect doing(tab, :whiskers) == [:sea_seal]
}

test "there's an oar for each one who can row" {
  tab = open_tab("/")
  tap_word(tab, "bat", 1)
  turn_pages(tab, 4)
  expect doing(tab, :row) == [:ballplayer] and tab.count(css(".oar")) == 1
  tap_word(tab, "fan", 1)
  expect tab.count(css(".oar")) == 2
}

test "whatever is chosen, a picture has everyone that its page names, in their one sense" (
  choices: List<Sense>,
) {
  tab = open_tab("/")
  for sense in choices {
    choice = "Make the {sense.word.name} {sense.label}"
    if not tab.is_disabled("Next page") { turn_pages(tab, 1) }
    if tab.is_visible(choice) { tab.click(choice) }

    in_picture = drawn(tab)
    in_cast = meanings(tab)
    expect in_picture.all(it => in_cast.has(it.label))
    for word in Word.all.filter(it => tab.count(css(".word.of-{it.name}")) > 0) {
      expect in_picture.any(it => it.word == word)
    }
  }
}
