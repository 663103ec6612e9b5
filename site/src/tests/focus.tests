// Where the focus goes when a button is pressed by the keyboard.
import test_tabs { css, open_tab }

with test_tabs

test "after a cue's Stretch button, Tab goes on to the next row" {
  tab = open_tab("/")
  tab.press_in("Stretch cue 5", "enter")
  tab.press("tab")
  expect tab.is_focused("In time of cue 6")
}

test "a button that goes away when it's pressed leaves the focus where it was" {
  (button, place) = each(
    ("Stretch cue 5", "#cue-5"),
    ("Stretch the 10 ready", ".cues"),
    ("Re-sort edited rows", ".toolbar"),
  )
  tab = open_tab("/")
  tab.click("Group by remedy")
  tab.click("Stretch cue 2")
  tab.press_in(button, "enter")
  expect not tab.is_visible(button) and tab.count(css("{place}:focus-within")) == 1
}
