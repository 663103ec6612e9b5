// Helpers for the page tests.
import test_tabs { BrowserTab, css }

// Returns the numbers of the first `count` cues in the table, from the top down.
pub fn top_numbers(tab: BrowserTab, count: Size = 99) -> Text {
  numbers = tab.texts(css(".cue-number"))
  numbers[..min(count, numbers.size)].join(" ")
}

pub fn headline(tab: BrowserTab) -> Text { tab.texts(css(".lead h2")).join("") }

pub fn deck(tab: BrowserTab) -> Text { tab.texts(css(".deck")).join("") }
