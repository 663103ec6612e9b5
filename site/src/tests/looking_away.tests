// Going to another tab or window isn't leaving the field.
import random
import test_tabs { BrowserTab, css, open_tab }
import ./page { copied_out, open_with, paste }

with test_tabs

const two_cues = "10 --> 12\nHello\n\n100 --> 103\nHello"

// A browser tells the field that it has lost the focus, though the caret stays there. `hide` alone
// doesn't.
fn look_away(tab: BrowserTab, field: Str) {
  tab.fire_event(field, "blur")
  tab.hide()
  tab.show()
}

fn press_each(tab: BrowserTab, keys: Str) {
  for key in keys.words() { tab.press(key) }
}

test "she can look away halfway through a time or her words" {
  (field, first, rest, kept) = each(
    ("In time of cue 2", "00:01:4", "1 , 5 0 0 enter", "00:01:41,500"),
    ("Out time of cue 1", "00:00:12,3", "5 0 tab", "00:00:12,350"),
    ("Words of cue 1", "We count the ", "b i r d s enter", "We count the birds"),
  )
  tab = open_with(two_cues)
  (before, messages) = (tab.value(field), tab.texts(css(".toast")))
  tab.type(field, first)
  look_away(tab, field)
  press_each(tab, rest)
  expect tab.value(field) == kept and tab.texts(css(".toast")) == messages
  tab.click("Undo")
  expect tab.value(field) == before
}

test "a line break that she typed before looking away is still there" {
  tab = open_with(two_cues)
  tab.type("Words of cue 1", "We count")
  tab.press("shift+enter")
  look_away(tab, "Words of cue 1")
  press_each(tab, "b i r d s enter")
  expect tab.value("Words of cue 1") == "We count\nbirds"
}

test "Escape still cancels after she has looked away" {
  tab = open_with(two_cues)
  tab.type("Words of cue 2", "")
  look_away(tab, "Words of cue 2")
  tab.press("escape")
  expect tab.value("Words of cue 2") == "Hello"
}

test "words that she had half typed when she looked away survive a reload" {
  tab = open_with(two_cues)
  tab.type("Words of cue 1", "We count")
  look_away(tab, "Words of cue 1")
  tab.reload()
  expect tab.value("Words of cue 1") == "We count"
}

const fields: List<Text> = ["In time of cue 1", "Out time of cue 1", "Words of cue 1"]
const keys_that_type = "1 1 5 , space space shift+enter backspace backspace left"
const keys_that_end = "enter tab escape ctrl+z"

// Returns what's in each field and whether it has the caret, and then each figure and message.
fn state(tab: BrowserTab) -> List<Text> {
  fields.map(field => "{tab.value(field)} {tab.is_focused(field)}")
    + tab.texts(css(".figure, .advice, .steps button:enabled, .toast[data-kind=error]"))
}

test "the same keys give the same words and times, whether or not she looks away between them" {
  set_time_limit(120s)  // It compares two browsers after every key.
  var dice = random.new(each(1, 2, 3))
  (away, steady) = (open_tab("/"), open_tab("/", browser: "steady"))
  for tab in [away, steady] { paste(tab, two_cues) }

  for field in fields + fields {
    (typing, endings) = (keys_that_type.words().list(), keys_that_end.words().list())
    keys =
      List.filled_by(4, _ => typing[dice.below(typing.size)]) + [endings[dice.below(endings.size)]]
    for tab in [away, steady] { tab.press_in(field, "end") }
    for key in keys {
      look_away(away, field)
      for tab in [away, steady] { tab.press(key) }
      expect state(away) == state(steady)
    }
  }

  // Her steps are the same too.
  while steady.is_enabled("Undo") {
    for tab in [away, steady] { tab.click("Undo") }
    expect copied_out(away) == copied_out(steady)
  }

  expect away.is_disabled("Undo")
}
