import test_tabs { css, open_tab }

with test_tabs

test "after a cue's Stretch button, Tab goes on to the next row" {
  tab = open_tab("/")
  tab.press_in("Stretch cue 5", "enter")
  tab.press("tab")
  expect tab.is_focused("In time of cue 6")
}
