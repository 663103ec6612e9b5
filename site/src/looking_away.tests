// Going to another tab or window isn't leaving the field.
import test_tabs { BrowserTab, css }
import ./page { open_with }

with test_tabs

const two_cues = "10 --> 12\nHello\n\n100 --> 103\nHello"

// A browser tells the field that it has lost the focus, though the caret stays there. `hide` alone
// doesn't.
fn look_away(tab: BrowserTab, field: Str) {
  tab.fire_event(field, "blur")
  tab.hide()
  tab.show()
}

fn press_each(tab: BrowserTab, keys: Str) {
  for key in keys.words() { tab.press(key) }
}

test "she can look away halfway through a time or her words" {
  set_time_limit(120s)
  (field, first, rest, kept) = each(
    ("In time of cue 2", "00:01:4", "1 , 5 0 0 enter", "00:01:41,500"),
    ("Out time of cue 1", "00:00:12,3", "5 0 tab", "00:00:12,350"),
    ("Words of cue 1", "We count the ", "b i r d s enter", "We count the birds"),
  )
  tab = open_with(two_cues)
  (before, messages) = (tab.value(field), tab.texts(css(".toast")))
  tab.type(field, first)
  look_away(tab, field)
  press_each(tab, rest)
  expect tab.value(field) == kept and tab.texts(css(".toast")) == messages
  tab.click("Undo")
  expect tab.value(field) == before
}

test "a line break that she typed before looking away is still there" {
  tab = open_with(two_cues)
  tab.type("Words of cue 1", "We count")
  tab.press("shift+enter")
  look_away(tab, "Words of cue 1")
  press_each(tab, "b i r d s enter")
  expect tab.value("Words of cue 1") == "We count\nbirds"
}

test "Escape still cancels after she has looked away" {
  tab = open_with(two_cues)
  tab.type("Words of cue 2", "")
  look_away(tab, "Words of cue 2")
  tab.press("escape")
  expect tab.value("Words of cue 2") == "Hello"
}

test "words that she had half typed when she looked away survive a reload" {
  tab = open_with(two_cues)
  tab.type("Words of cue 1", "We count")
  look_away(tab, "Words of cue 1")
  tab.reload()
  expect tab.value("Words of cue 1") == "We count"
}
