import test_tabs { BrowserTab, css, open_tab }
import ./helpers { FullSight, has_drawing, meanings, printed, tap_word, title, turn_pages }
import ./rules/words { Sense }

with test_tabs, Sight = FullSight {}

const first_page: List<Text> = [
  "Once upon a time, high in the rafters of a barn, there was a bat.",
  "Under the bat stood a pitcher, and only one of the two knew how to snore.",
  "The snoring went on until — SPLOSH! — water poured out of the pitcher or the trunk.",
]

test "the example in README.md goes as it's shown" {
  tab = open_tab("/")
  expect title(tab) == "Up in the Rafters"
  tap_word(tab, "bat", 1)
  expect tab.texts(css(".domino p")) == [
    "The bat is a wooden bat because you said so!",
    "The pitcher is a baseball player so that the bat or the pitcher can snore, but not both (page 1)",
    "The trunk is an elephant’s trunk so that the pitcher or the trunk can pour (page 1)",
  ]

  tab.click("Undo")
  tab.click("Pin the trunk")
  tap_word(tab, "bat", 1)
  expect tab.texts(css(".why > *")) == [
    "The bat can’t be a wooden bat! Page 1 says:",
    first_page[2],
    "That only works if the pitcher or the trunk can pour. The pin on the trunk is in the way.",
  ]

  tab.click("Unpin and try again")
  turn_pages(tab, 1)
  expect title(tab) == "Pancakes First"
}

test "tapping a word changes meanings everywhere, and no printed word" {
  tab = open_tab("/")
  expect printed(tab) == first_page
  tap_word(tab, "bat", 1)
  expect printed(tab) == first_page
  expect tab.count("bat: a wooden bat") == 2 and tab.count("pitcher: a baseball player") == 2
}

test "the next page follows from the cast, and keeps its words afterward" {
  tab = open_tab("/")
  tap_word(tab, "bat", 1)
  turn_pages(tab, 1)
  expect title(tab) == "Pancakes First"
  second_page = printed(tab)

  tab.click("Previous page")
  tap_word(tab, "bat", 1)
  turn_pages(tab, 1)
  expect printed(tab) == second_page and tab.is_disabled("Page 3")
}

test "the book can be read from cover to cover" {
  tab = open_tab("/")
  expect tab.is_disabled("Previous page")
  turn_pages(tab, 1)
  expect title(tab) == "Hide and Seal" and not tab.is_visible("The End")
  turn_pages(tab, 6)
  expect title(tab) == "Cocoa by Moonlight" and tab.is_visible("The End")
  tab.click("Page 3")
  expect title(tab) == "Up and Over" and tab.texts(css("[aria-current=page]")) == ["3"]
  expect not tab.is_visible("The End")
}

test "each page has its hint, and “New book” is gold on the ending alone" {
  hints: List<Text> = [
    "Which kind of bat? Tap a colored word to switch what it means.",
    "This page was picked to suit your cast. Which kind of seal is it?",
    "Like someone just as they are? Pin them, and then try to trick them into changing.",
    "Turn back a page or two. The words are the same, but are the pictures?",
    "How many words can you flip with just one tap?",
    "How many words can you flip with just one tap?",
    "Everyone’s here! Your cast decides how the story ends.",
    "A different cast gets a different ending.",
  ]
  tab = open_tab("/")
  for at, hint in hints {
    if at > 0 { turn_pages(tab, 1) }
    expect tab.texts(css("#news")) == [hint]
    expect is_gold(tab, "New book") == tab.is_visible("The End")
  }

  expect is_gold(tab, "New book")
  tab.click("Previous page")
  expect not is_gold(tab, "New book")
}

// Only the page's own style sheet knows the color, so this goes by the class that it gilds.
fn is_gold(tab: BrowserTab, button: Str) -> Bool { tab.is_visible(css(".inviting", text: button)) }

test "the cast list has the words met so far, and any sense can be chosen from it" {
  tab = open_tab("/")
  tab.click("Make the trunk a tree trunk")
  expect meanings(tab) == ["a furry bat", "a water jug", "a tree trunk"]
  turn_pages(tab, 1)
  tab.click("Make the seal a seal from the sea")
  expect meanings(tab)
    == ["a wooden bat", "a baseball player", "an elephant’s trunk", "a seal from the sea"]
}

test "a pinned word changes only when it's the one that's tapped" {
  tab = open_tab("/")
  tab.click("Pin the pitcher")
  expect tab.is_visible("The pitcher is pinned. Now it only changes if you switch it yourself.")
  expect tab.texts(css(".word.pinned")) == ["pitcher", "pitcher"]
  tap_word(tab, "bat", 1)
  expect meanings(tab) == ["a furry bat", "a water jug", "a treasure chest"]
  tap_word(tab, "pitcher", 2)
  expect tab.count("pitcher: a baseball player, pinned") == 2
}

test "the cards draw every sense as itself, and mark the ones in the cast" {
  tab = open_tab("/")
  turn_pages(tab, 5)
  cast = meanings(tab)
  for sense in Sense.all {
    button = "[aria-label='Make the {sense.word.name} {sense.label}']"
    expect Sense.all.filter(it => has_drawing(tab, button, it)) == [sense]
    expect tab.attribute(css(button), "aria-pressed") == "{cast.has(sense.label)}"
  }
}
