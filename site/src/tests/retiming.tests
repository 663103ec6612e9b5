// Setting a cue's times by hand.
import test_tabs { open_tab }
import ./page { in_cue, paste }

with test_tabs

test "starting one cue later gives its neighbor more to borrow" {
  tab = open_tab("/")
  tab.type("In time of cue 4", "15.7")
  tab.press("enter")
  expect tab.value("In time of cue 4") == "00:00:15,700"

  // Cue 3 now has from 11.52 s to 15.62 s, which is room for 69 of its 79 characters.
  expect in_cue(tab, 3, ".excess") == ["10"]
  tab.click("Undo")
  expect tab.value("In time of cue 4") == "00:00:15,200" and tab.is_disabled("Undo")
}

test "a time that can't be used is refused, with the reason" {
  tab = open_tab("/")
  for (typed, reason) in [
    ("soon", "Write a time as 00:01:02,500."),
    ("2", "A cue has to end after it starts."),
    ("8.121", "That would overlap cue 2."),
  ] {
    tab.type("Out time of cue 1", typed)
    tab.press("tab")
    expect tab.is_visible("{reason} The time wasn't changed.")
    expect tab.value("Out time of cue 1") == "00:00:07,240" and tab.is_disabled("Undo")
  }
}

test "a long cue can't be made to start after one that's inside it" {
  tab = open_tab("/")
  paste(tab, "1 --> 9\nA sign\n\n3 --> 4\nHello")
  tab.type("In time of cue 1", "5")
  tab.press("enter")
  expect tab.is_visible("That would move it past cue 2. The time wasn't changed.")
  expect tab.value("In time of cue 1") == "00:00:01,000"
}

test "a half-typed time takes effect only at Enter or on leaving its field" {
  tab = open_tab("/")
  tab.type("In time of cue 4", "15.7")
  expect in_cue(tab, 3, ".excess") == ["18"]
  tab.press(each("enter", "tab"))
  expect in_cue(tab, 3, ".excess") == ["10"]
}
