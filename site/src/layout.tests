// What a reader can really see and reach, which takes a browser with layout.
import test_tabs { css, open_tab }
import ./helpers { turn_pages }

with test_tabs

test "tapping the seal that peeps out from behind the pitcher switches the seal" {
  tab = open_tab("/")
  tab.set_reduced_motion(true)
  turn_pages(tab, 1)
  tab.point_at(css("svg[role=img]"), 594.0, 420.0)
  tab.pointer_down()
  tab.pointer_up()
  expect tab.texts(css(".domino b")).first() == "The seal is a seal from the sea"
}
