// Switches and pins, what the strip says about them, and Undo.
import test_tabs { css, open_tab }
import ./helpers {
  FullSight, actor, doing, has_drawing, meanings, older_save, pinned, printed, tap_word, title,
  turn_pages, write_save,
}
import ./rules/words { Sense }
import ./views/flip_notice { Sight }

with test_tabs, Sight = FullSight {}

test "a switch lists each word that it changed, and why" {
  tab = open_tab("/")
  turn_pages(tab, 1)
  tap_word(tab, "seal", 1)
  expect tab.texts(css(".domino p")) == [
    "The seal is a seal from the sea because you said so!",
    "The pitcher is a baseball player so that the pitcher is bigger than the seal (page 2)",
    "The bat is a wooden bat so that the bat or the pitcher can snore, but not both (page 1)",
    "The trunk is an elephant’s trunk so that the pitcher or the trunk can pour (page 1)",
  ]

  // Each has its drawing in the list, and they change in the picture in the same order.
  for turn, sense in [Sense.sea_seal, :ballplayer, :wooden_bat, :elephant] {
    expect has_drawing(tab, ".domino:nth-child({turn + 1})", sense)
    style = tab.attribute(css(actor(sense)), "style") else ""
    expect style.contains("--turn: {turn}")
  }

  // Switching it back needs no other change, so none is made.
  tap_word(tab, "seal", 1)
  expect tab.texts(css(".domino p")) == ["The seal is a wax seal and nothing else had to change"]
}

test "a pin that's in the way is named, and can be pulled out" {
  tab = open_tab("/")
  tab.click("Pin the trunk")
  tap_word(tab, "bat", 1)
  sentence = "The snoring went on until — SPLOSH! — water poured out of the pitcher or the trunk."
  expect has_drawing(tab, ".crossed-out", :wooden_bat)
  expect tab.texts(css(".obstacle")) == [sentence] and tab.texts(css("blockquote")) == [sentence]
  expect tab.is_visible(
    "That only works if the pitcher or the trunk can pour. The pin on the trunk is in the way."
  )

  tab.click("Unpin and try again")
  expect meanings(tab) == ["a wooden bat", "a baseball player", "an elephant’s trunk"]
  expect tab.count(css(".obstacle")) == 0 and tab.count(css(".pinned")) == 0
}

test "the pins that are in the way are all named and pulled out, and another is left" {
  tab = open_tab("/")
  turn_pages(tab, 2)
  for word in ["trunk", "crane", "seal", "bat"] { tab.click("Pin the {word}") }
  tab.click("Make the seal a seal from the sea")

  // Two of them block page 2, and the crane's is named because a bird can't lift a ballplayer.
  expect tab.is_visible(
    "That only works if the pitcher is bigger than the seal. The pins on the trunk and the crane and the bat are in the way."
  )

  tab.click("Unpin and try again")
  expect pinned(tab) == ["seal"]
  expect meanings(tab) == [
    "a wooden bat",
    "a baseball player",
    "an elephant’s trunk",
    "a seal from the sea",
    "a building crane",
  ]
}

test "“Unpin and try again” works the first time, even if the pins block different sentences" {
  tab = open_tab("/")
  for word in ["pitcher", "trunk"] { tab.click("Pin the {word}") }
  tap_word(tab, "bat", 1)
  tab.click("Unpin and try again")
  expect meanings(tab) == ["a wooden bat", "a baseball player", "an elephant’s trunk"]
}

test "a pin isn't blamed for a switch that a later page rules out anyway" {
  tab = open_tab("/")
  turn_pages(tab, 7)
  tab.click("Pin the trunk")
  tap_word(tab, "bat", 3)
  expect tab.texts(css(".obstacle"))
    == ["Hot cocoa poured out of the pitcher, and the ruler drank every drop."]
  expect tab.is_visible("That only works if the pitcher can pour and the ruler can drink.")
  expect not tab.is_visible("Unpin and try again")
}

test "a sentence on another page is quoted, and can be turned to" {
  tab = open_tab("/")
  turn_pages(tab, 4)
  before = meanings(tab)
  tab.click("Make the crane a paper crane")
  expect tab.is_visible("The crane can’t be a paper crane! Page 3 says:")
  expect meanings(tab) == before and tab.count(css(".obstacle")) == 0

  tab.click("Show me")
  expect title(tab) == "Up and Over"
  expect tab.texts(css(".obstacle"))
    == ["There was no bridge, so — heave-ho! — the crane lifted the pitcher right over the water."]
}

test "a refusal goes away once its pin has been pulled out by hand" {
  tab = open_tab("/")
  tab.click("Pin the trunk")
  tap_word(tab, "bat", 1)
  expect tab.count(css(".objection")) == 1
  tab.click("Pin the trunk")
  expect tab.count(css(".objection")) == 0
}

test "“or” allows both, and the page says so" {
  tab = open_tab("/")
  write_save(tab, older_save)
  tab.click("Pin the trunk")
  tab.click("Make the bat a wooden bat")
  turn_pages(tab, 1)
  expect title(tab) == "Special Delivery"
  expect printed(tab).last() == "Somebody clapped. Was it the seal, or the pitcher, or both?"
  expect tab.texts(css(".sentence:nth-of-type(3) button")) == ["seal", "pitcher"]
  expect doing(tab, :clap) == [:ballplayer, :sea_seal]

  tap_word(tab, "seal", 3)
  expect tab.texts(css(".domino p")) == ["The seal is a wax seal and nothing else had to change"]
  expect doing(tab, :clap) == [:ballplayer]
}

test "a flip and a refusal both say that two things can both eat, or neither can" {
  tab = open_tab("/")
  tab.click("Make the bat a wooden bat")
  turn_pages(tab, 1)
  tab.click("Make the seal a seal from the sea")
  expect tab.texts(css(".domino p")) == [
    "The seal is a seal from the sea because you said so!",
    "The bat is a furry bat so that the seal and the bat can both eat, or neither can (page 2)",
    "The pitcher is a water jug so that the bat or the pitcher can snore, but not both (page 1)",
  ]

  tab.click("Pin the bat")
  tab.click("Make the seal a wax seal")
  expect tab.is_visible(
    "That only works if the seal and the bat can both eat, or neither can. The pin on the bat is in the way."
  )
}

test "Undo takes back a whole switch, and the unpinning that allowed it" {
  tab = open_tab("/")
  expect tab.is_disabled("Undo")
  tab.click("Pin the trunk")
  tap_word(tab, "bat", 1)
  tab.click("Unpin and try again")
  tab.click("Undo")
  expect meanings(tab) == ["a furry bat", "a water jug", "a treasure chest"]
  expect tab.is_visible("trunk: a treasure chest, pinned") and tab.count(css(".domino")) == 0

  // The refused tap wasn't a step, so only the pin is left to undo.
  tab.click("Undo")
  expect tab.is_visible("trunk: a treasure chest") and tab.is_disabled("Undo")
}
