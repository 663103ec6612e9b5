// A click on Undo while she's typing takes back that typing, and nothing else.
import test_tabs
import ./page { headline, open_tall }

with test_tabs

test "Undo takes back a stray space, and not the group's stretch before it" {
  set_time_limit(120s)
  tab = open_tall()
  tab.click("Group by remedy")
  tab.click("Stretch all 11")
  words = tab.value("Words of cue 1")
  tab.press_in("Words of cue 1", "ctrl+end")
  tab.press("space")
  expect tab.value("Words of cue 1") == "{words} "

  tab.click("Undo")
  expect tab.value("Words of cue 1") == words
  expect headline(tab) == "7 of 42 subtitles go by too fast"
  tab.click("Undo")
  expect headline(tab) == "18 of 42 subtitles go by too fast"
}
