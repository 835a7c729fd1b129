import test_tabs { css, open_tab }
import ./helpers { meanings, tap_word, title, turn_pages }

with test_tabs

test "the book is as it was left after a reload" {
  tab = open_tab("/")
  tap_word(tab, "bat", 1)
  turn_pages(tab, 1)
  tab.click("Pin the bat")
  tab.reload()
  expect title(tab) == "Pancakes First" and tab.is_visible("bat: a wooden bat, pinned")
}

test "a saved book that breaks a rule isn't opened" {
  (good, bad) = each(
    (`"furry_bat"`, `"wooden_bat"`),
    (`"queen"`, `"jug"`),
    (`"open_at":1`, `"open_at":2`),
    (`"runaway"`, `"portrait"`),
  )
  tab = open_tab("/")
  turn_pages(tab, 1)
  text = tab.stored(:local, "bookmark") else panic("nothing was saved")
  tab.store(:local, "bookmark", text.replace(good, bad))
  tab.reload()
  expect title(tab) == "Up in the Rafters" and tab.is_disabled("Page 2")
}

test "the book can still be played with when nothing can be saved" {
  tab = open_tab("/")
  tab.set_storage_full(true)
  tap_word(tab, "bat", 1)
  turn_pages(tab, 1)
  expect title(tab) == "Pancakes First"
}

test "two tabs share one book, and a stale refusal is dropped" {
  (first, second) = (open_tab("/"), open_tab("/"))
  first.click("Pin the trunk")
  tap_word(second, "bat", 1)
  expect second.count(css(".objection")) == 1
  tap_word(first, "trunk", 3)
  expect second.count(css(".objection")) == 0 and meanings(second)[2] == "an elephant’s trunk"
}
