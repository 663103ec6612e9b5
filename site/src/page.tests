// Helpers for the page tests.
import test_tabs { BrowserTab, css, open_blank_tab, open_tab }

// Returns the numbers of the first `count` cues in the table, from the top down.
pub fn top_numbers(tab: BrowserTab, count: Size = 99) -> Text {
  numbers = tab.texts(css(".cue-number"))
  numbers[..min(count, numbers.size)].join(" ")
}

pub fn headline(tab: BrowserTab) -> Text { tab.texts(css(".lead h2")).join("") }

pub fn deck(tab: BrowserTab) -> Text { tab.texts(css(".deck")).join("") }

// Returns the text of each part of a cue's row that matches.
pub fn in_cue(tab: BrowserTab, number: Int, part: Str) -> List<Text> {
  tab.texts(css("#cue-{number} {part}"))
}

// Returns a row's Must go, and then its remedy and the time that it borrows.
pub fn answer(tab: BrowserTab, number: Int) -> List<Text> {
  in_cue(tab, number, ".excess") + in_cue(tab, number, ".advice > *")
}

// Returns the in and out times of a cue in the film's first minute.
pub fn times_of(tab: BrowserTab, number: Int) -> Text {
  (start, end) = (tab.value("In time of cue {number}"), tab.value("Out time of cue {number}"))
  "{start} to {end}".replace("00:00:", "")
}

pub fn groups(tab: BrowserTab) -> List<Text> { tab.texts(css(".group p")) }

// Opens the page in a window that's tall enough for every row to be drawn.
pub fn open_tall() -> BrowserTab {
  tab = open_blank_tab()
  tab.resize(1360, 4200)
  tab.visit("/")
  tab
}

pub fn paste(tab: BrowserTab, cues: Str, shots: Str = "") {
  tab.click("Paste cues")
  tab.paste("Cues, as SRT", cues)
  tab.type("Shot changes, one a line", shots)
  tab.click("Open these cues")
}

pub fn open_with(cues: Str, rate: Str = "Off", shots: Str = "") -> BrowserTab {
  tab = open_tab("/")
  tab.resize(1360, 1600)
  tab.type("Frame rate", rate)
  paste(tab, cues, shots: shots)
  tab
}

pub fn copied_out(tab: BrowserTab) -> Text {
  tab.click("Copy out")
  text = tab.value("SRT to copy")
  tab.press("escape")
  text
}

// Every way in which she can change the film.
pub type Change = typing | rewrite | time | stretch | group | shots | paste | undo

pub fn Change.make(self, tab: BrowserTab) {
  match self {
    :typing => tab.type("Words of cue 1", "Hi")
    :rewrite => {
      tab.type("Words of cue 1", "Hi")
      tab.press("enter")
    }
    :time => {
      tab.type("In time of cue 1", "1")
      tab.press("enter")
    }
    :stretch => tab.click("Stretch cue 5")
    :group => {
      tab.click("Group by remedy")
      tab.click(css(".group .primary"))
    }
    :shots => {
      tab.click("Shot changes")
      tab.type("Shot changes, one a line", "9")
      tab.click("Use these times")
    }
    :paste => paste(tab, "1 --> 2\nMine")
    :undo => tab.click("Undo")
  }
}
