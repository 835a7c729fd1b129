import test_tabs { css, open_tab }
import ./helpers { doing, drawn, tap_word }

with test_tabs

test "the first picture shows who snores and who pours" {
  tab = open_tab("/")
  expect drawn(tab) == [:furry_bat, :jug, :chest]
  expect doing(tab, :snore) == [:furry_bat] and doing(tab, :pour) == [:jug]

  tap_word(tab, "bat", 1)
  expect drawn(tab) == [:wooden_bat, :ballplayer, :elephant]
  expect doing(tab, :snore) == [:ballplayer] and doing(tab, :pour) == [:elephant]
  expect tab.attribute(css("svg[role=img]"), "aria-label")
    == "A picture of: a wooden bat, a baseball player, an elephant’s trunk"
}

test "a thing in the picture can be tapped, and goes round all its senses" {
  tab = open_tab("/")
  tab.click(css("[data-sense=chest]"))
  expect doing(tab, :pour) == [:jug, :elephant]
  tab.click(css("[data-sense=elephant]"))
  tab.click(css("[data-sense=tree]"))
  expect drawn(tab) == [:furry_bat, :jug, :chest]
}
