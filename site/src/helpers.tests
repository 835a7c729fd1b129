import test_tabs { BrowserTab, css }

// Taps a word in one of the open page's sentences, which are counted from 1.
pub fn tap_word(tab: BrowserTab, word: Str, sentence: Int) {
  tab.click(css(".sentence:nth-of-type({sentence}) .word.of-{word}"))
}

pub fn turn_pages(tab: BrowserTab, count: Int) {
  for _ in 0..count { tab.click("Next page") }
}

pub fn title(tab: BrowserTab) -> Text { tab.texts(css("article h2")).join("") }

pub fn printed(tab: BrowserTab) -> List<Text> { tab.texts(css(".sentence")) }
