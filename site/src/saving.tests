// What the page opens with, from a save that's whole, spoiled or old.
import test_tabs { css, open_blank_tab, open_tab }
import ./helpers {
  FullSight, covers, in_album, meanings, older_save, open_book, pinned, read_save, saved_text,
  stored, take_down, tap_word, title, turn_pages, write_save,
}
import ./rules/cast { Cast }
import ./rules/story { Page }
import ./views/flip_notice { Sight }

with test_tabs, Sight = FullSight {}

test "the book is as it was left after a reload" {
  tab = open_tab("/")
  tap_word(tab, "bat", 1)
  turn_pages(tab, 1)
  tab.click("Pin the bat")
  tab.reload()
  expect title(tab) == "Pancakes First" and tab.is_visible("bat: a wooden bat, pinned")
}

test "a saved book that breaks a rule isn't opened" {
  (good, bad) = each(
    (`"furry_bat"`, `"wooden_bat"`),
    (`"queen"`, `"jug"`),
    (`"open_at":1`, `"open_at":2`),
    (`"runaway"`, `"portrait"`),
  )
  tab = open_tab("/")
  turn_pages(tab, 1)
  text = read_save(tab)
  write_save(tab, text.replace(good, bad))
  tab.reload()
  expect title(tab) == "Up in the Rafters" and tab.is_disabled("Page 2")

  // The fresh book can be read, and the damaged one is set aside.
  turn_pages(tab, 1)
  expect title(tab) == "Hide and Seal"
  expect stored(tab, "bookmark.replaced") == text.replace(good, bad)
}

test "a save with nothing good in it is set aside" {
  text: Text = each(saved_text(:runaway, Cast()).replace("runaway", "picnic"), `{"book":`, "[]")
  tab = open_tab("/")
  write_save(tab, text)
  tab.reload()
  turn_pages(tab, 1)
  expect title(tab) == "Hide and Seal" and stored(tab, "bookmark.unread") == text
}

test "a saved book isn't opened if a pin repeats, but a spoiled ending costs only itself" {
  (pins, endings, is_opened, kept) = each(
    (`"trunk","bat"`, `"cocoa","seesaw"`, true, 2),
    (`"trunk","trunk"`, `"cocoa"`, false, 1),
    (`"trunk","bat","trunk"`, `"cocoa"`, false, 1),
    (`"trunk"`, `"cocoa","seesaw","cocoa"`, true, 2),
    (`"trunk"`, `"home_run","seesaw","cocoa","hiding","fountain","portrait"`, true, 5),
  )
  senses = `"furry_bat","jug","chest","wax_seal","bird_crane","furry_mouse","electric_fan","queen"`
  book = "\{\"pages\":[\"rafters\"],\"cast\":\{\"senses\":[{senses}]},\"pins\":[{pins}]}"

  tab = open_tab("/")
  write_save(tab, "\{\"book\":{book},\"open_at\":0,\"endings\":[{endings}]}")
  tab.reload()
  expect tab.is_visible("trunk: a treasure chest, pinned") == is_opened
  expect tab.is_visible("Endings {kept}/5")
}

test "the endings outlast a saved book that can't be opened" {
  tab = open_tab("/")
  turn_pages(tab, 7)
  text = read_save(tab)

  // Another edition of the story had a page that this one doesn't.
  write_save(tab, text.replace("runaway", "picnic"))
  tab.reload()
  expect title(tab) == "Up in the Rafters" and tab.is_visible("Endings 1/5")

  turn_pages(tab, 1)
  tab.reload()
  expect title(tab) == "Hide and Seal" and tab.is_visible("Endings 1/5")
  expect stored(tab, "bookmark.replaced") == text.replace("runaway", "picnic")
}

test "whichever name in a save is spoiled, each ending that can still be read is kept" {
  set_time_limit(2m)
  cast = `{"senses":["furry_bat","jug","chest","wax_seal","bird_crane","furry_mouse","electric_fan","queen"]}`
  book = "\{\"pages\":[\"rafters\",\"runaway\"],\"cast\":{cast},\"pins\":[\"trunk\"]}"
  text = "\{\"book\":{book},\"open_at\":1,\"endings\":[\"seesaw\",\"cocoa\"]}"

  // A name is replaced by one that's unknown, or that belongs somewhere else.
  var parts: List<Text> = text.split('"').list().map(part => copy part)
  at = 2 * each(0..parts.size / 2) + 1
  if parts[at] == "endings" { return }
  parts[at] = each("picnic", "portrait", "wooden_bat")
  spoiled = parts.join("\"")

  tab = open_tab("/")
  write_save(tab, spoiled)
  tab.click("Pin the bat")
  tab.reload()
  kept = [Page.seesaw, :cocoa].filter(page => spoiled.contains(page.name))
  tab.click("Endings {kept.size}/5")
  expect tab.texts(css(".found")) == kept.map(page => copy page.title)
}

test "the book can still be played with when nothing can be saved" {
  tab = open_tab("/")
  tab.set_storage_full(true)
  tap_word(tab, "bat", 1)
  turn_pages(tab, 1)
  expect title(tab) == "Pancakes First"

  tap_word(tab, "seal", 1)
  expect meanings(tab)[3] == "a seal from the sea"
  tab.click("Undo")
  expect meanings(tab)[3] == "a wax seal" and title(tab) == "Pancakes First"
}

// The page saved this in `:local`, after Next seven times, "Try another ending" and Next.
const two_books = `{"book":{"pages":["rafters","runaway","airlift","whiskers","socket","handshake","portrait","home_run"],"cast":{"senses":["wooden_bat","ballplayer","elephant","wax_seal","tower_crane","furry_mouse","electric_fan","queen"]},"pins":[]},"open_at":7,"endings":["cocoa","home_run"],"casts":[["cocoa",{"senses":["furry_bat","jug","chest","wax_seal","bird_crane","furry_mouse","electric_fan","queen"]}],["home_run",{"senses":["wooden_bat","ballplayer","elephant","wax_seal","tower_crane","furry_mouse","electric_fan","queen"]}]],"number":2,"begun":2,"shelf":[{"number":1,"book":{"pages":["rafters","runaway","airlift","whiskers","socket","handshake","portrait","cocoa"],"cast":{"senses":["furry_bat","jug","chest","wax_seal","bird_crane","furry_mouse","electric_fan","queen"]},"pins":[]},"open_at":7}]}`

test "a save from before crashes were outlasted opens whole, and gives way to the next move" {
  tab = open_blank_tab()
  tab.store(:local, "bookmark", two_books)
  tab.visit("/")
  expect open_book(tab) == "Book 2" and title(tab) == "The Bun in the Sky"
  expect covers(tab) == ["Book 1, Cocoa by Moonlight, 8 pages"] and tab.is_visible("Endings 2/5")

  // Opening the page writes nothing, which could take the place of what a crash had taken.
  expect stored(tab, "bookmark") is none

  take_down(tab, 1)
  tab.reload()
  expect open_book(tab) == "Book 1" and title(tab) == "Cocoa by Moonlight"
  expect covers(tab) == ["Book 2, The Bun in the Sky, 8 pages"]
  expect in_album(tab, :cocoa).has(:furry_bat) and in_album(tab, :home_run).has(:wooden_bat)
  expect tab.stored(:local, "bookmark") == two_books
}

test "an earlier edition's save may be older still, spoiled, or made while the page is open" {
  (text, book, pins, endings) = each(
    (copy older_save, "Book 1", "bat trunk", "Endings 1/5"),
    (
      two_books.replace(`"open_at":7,"endings"`, `"open_at":9,"endings"`),
      "Book 3",
      "bat",
      "Endings 2/5",
    ),
  )
  tab = open_tab("/")
  tab.store(:local, "bookmark", text)
  tab.click("Pin the bat")
  tab.reload()
  expect open_book(tab) == book and pinned(tab).join(" ") == pins and tab.is_visible(endings)
}
