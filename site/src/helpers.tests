import test_tabs { BrowserTab, css }
import ./rules/words { Ability, Sense }

// Taps a word in one of the open page's sentences, which are counted from 1.
pub fn tap_word(tab: BrowserTab, word: Str, sentence: Int) {
  tab.click(css(".sentence:nth-of-type({sentence}) .word.of-{word}"))
}

pub fn turn_pages(tab: BrowserTab, count: Int) {
  for _ in 0..count { tab.click("Next page") }
}

pub fn title(tab: BrowserTab) -> Text { tab.texts(css("article h2")).join("") }

pub fn printed(tab: BrowserTab) -> List<Text> { tab.texts(css(".sentence")) }

// The senses that are in the picture.
pub fn drawn(tab: BrowserTab) -> List<Sense> {
  Sense.all.filter(sense => tab.count(css(".actor[data-sense={sense.name}]")) > 0)
}

// The senses that the picture shows doing something.
pub fn doing(tab: BrowserTab, ability: Ability) -> List<Sense> {
  Sense.all.filter(
    sense => tab.count(css("[data-sense={sense.name}][data-doing={ability.name}]")) > 0
  )
}

pub fn meanings(tab: BrowserTab) -> List<Text> { tab.texts(css(".meaning")) }
