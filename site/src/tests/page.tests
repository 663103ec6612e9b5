// Helpers for the page tests, which are filed by subject in this folder.
//
// Each run of a test has 30 seconds, and every choice of an `each` is a run of its own. Most take a
// few. Only a test whose single run can take about ten or more has `set_time_limit`, with the
// reason.
import random
import test_tabs { BrowserTab, css, open_blank_tab, open_tab }

// Returns the numbers of the first `count` cues in the table, from the top down.
pub fn top_numbers(tab: BrowserTab, count: Size = 99) -> Text {
  numbers = tab.texts(css(".cue-number"))
  numbers[..min(count, numbers.size)].join(" ")
}

pub fn headline(tab: BrowserTab) -> Text { tab.texts(css(".lead h2")).join("") }

pub fn title(tab: BrowserTab) -> Text { tab.texts(css(".film-title")).join("") }

pub fn deck(tab: BrowserTab) -> Text { tab.texts(css(".deck")).join("") }

// Returns the text of each part of a cue's row that matches.
pub fn in_cue(tab: BrowserTab, number: Int, part: Str) -> List<Text> {
  tab.texts(css("#cue-{number} {part}"))
}

// Returns a row's Must go, and then its remedy and the time that it borrows.
pub fn answer(tab: BrowserTab, number: Int) -> List<Text> {
  in_cue(tab, number, ".excess") + in_cue(tab, number, ".advice > *")
}

// Returns the in and out times of a cue in the film's first minute.
pub fn times_of(tab: BrowserTab, number: Int) -> Text {
  (start, end) = (tab.value("In time of cue {number}"), tab.value("Out time of cue {number}"))
  "{start} to {end}".replace("00:00:", "")
}

pub fn groups(tab: BrowserTab) -> List<Text> { tab.texts(css(".group p")) }

// Opens the page in a window that's tall enough for every row to be drawn.
pub fn open_tall() -> BrowserTab {
  tab = open_blank_tab()
  tab.resize(1360, 4200)
  tab.visit("/")
  tab
}

pub fn open_on(has_touch_screen: Bool) -> BrowserTab {
  tab = open_blank_tab()
  if has_touch_screen { tab.add_touch_screen() }
  tab.visit("/")
  tab
}

pub fn paste(tab: BrowserTab, cues: Str, shots: Str = "") {
  tab.click("Paste cues")
  tab.paste("Cues, as SRT", cues)
  tab.type("Shot changes, one a line", shots)
  tab.click("Open these cues")
}

// Opens the page at a frame rate, and pastes a short film into it.
pub fn open_with(cues: Str, rate: Str = "Off", shots: Str = "") -> BrowserTab {
  tab = open_tab("/")
  tab.resize(1360, 1600)
  tab.type("Frame rate", rate)
  paste(tab, cues, shots: shots)
  tab
}

pub fn click_heading(tab: BrowserTab, heading: Str, times: Int = 1) {
  for _ in 0..times { tab.click(css("th button", showing: heading)) }
}

pub fn copied_out(tab: BrowserTab) -> Text {
  tab.click("Copy out")
  text = tab.value("SRT to copy")
  tab.press("escape")
  text
}

// A drawn cue's words begin with each of these in turn, so a search for one hides every other cue.
pub const tides: List<Text> = ["ebb", "flood"]

// Returns cues and shot changes to paste. The cues are out of order, and so close together that
// they often want one silence. A few of them overlap.
pub fn draw_paste(edit dice: random.Rng, size: Int) -> (Text, Text) {
  var cues = List<Text>(), shots = "", tenths = 10
  for at in 0..size {
    start = tenths - 2 + dice.below(14)
    tenths = start + 8 + dice.below(10)
    words = "{tides[at % 2]} {"x".repeat(6 + dice.below(32))}"
    cues.push("{F64(start) / 10.0} --> {F64(tenths) / 10.0}\n{words}")
    if dice.below(3) == 0 { shots.add("{F64(tenths + dice.below(4)) / 10.0}\n") }
  }

  dice.shuffle(edit cues)
  (cues.join("\n\n"), shots)
}

// Every way in which she can change the film.
pub type Change = typing | rewrite | time | stretch | group | shots | paste | undo

pub fn Change.make(self, tab: BrowserTab) {
  match self {
    :typing => tab.type("Words of cue 1", "Hi")
    :rewrite => {
      tab.type("Words of cue 1", "Hi")
      tab.press("enter")
    }
    :time => {
      tab.type("In time of cue 1", "1")
      tab.press("enter")
    }
    :stretch => tab.click("Stretch cue 5")
    :group => {
      tab.click("Group by remedy")
      tab.click(css(".group .primary"))
    }
    :shots => {
      tab.click("Shot changes")
      tab.type("Shot changes, one a line", "9")
      tab.click("Use these times")
    }
    :paste => paste(tab, "1 --> 2\nMine")
    :undo => tab.click("Undo")
  }
}
