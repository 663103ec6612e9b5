// Stretching for reading time, one cue at a time or a group at once.
import test_tabs { css, open_tab }
import ./page { deck, headline, in_cue, open_tall, paste }

with test_tabs

test "one press stretches a group, and one undo takes it all back" {
  tab = open_tall()
  tab.click("Group by remedy")
  before = tab.texts(css("tbody tr"))
  tab.double_click("Stretch all 11")
  expect headline(tab) == "7 of 42 subtitles go by too fast"
  expect deck(tab) == "Spare time nearby isn't enough: 112 characters must go."
  expect in_cue(tab, 5, ".silence text") == ["0.70", "0.24"]
  expect in_cue(tab, 5, ".pace") == ["17.0"]

  tab.press("ctrl+z")
  expect tab.texts(css("tbody tr")) == before and tab.is_disabled("Undo")
  if each(true, false) { tab.click("Redo") } else { tab.press("ctrl+shift+z") }
  expect headline(tab) == "7 of 42 subtitles go by too fast"
}

test "a group's stretch leaves out the cues that a search has hidden" {
  tab = open_tall()
  tab.click("Group by remedy")
  tab.type("Find a line", "bath")
  tab.click("Stretch all 2")
  expect headline(tab) == "16 of 42 subtitles go by too fast"
}

test "a stretch goes by the speed and the gap that she has chosen" {
  tab = open_tab("/")
  paste(tab, "1 --> 2\n{"x".repeat(18)}\n\n2.4 --> 4\nYes.")
  tab.type("Reading speed", "12")
  tab.type("Gap that a stretch leaves", "120 ms")
  tab.click("Group by remedy")
  tab.click(each("Stretch cue 1", "Stretch it"))

  // It needs 1.5 s, and has to end 120 ms before 2.4 s.
  expect tab.value("In time of cue 1") == "00:00:00,780"
  expect tab.value("Out time of cue 1") == "00:00:02,280"
}

test "a cue with a sign inside it lingers into the silence that follows it" {
  tab = open_tab("/")
  paste(tab, "1 --> 4\n{"x".repeat(68)}\n\n2 --> 3\nEXIT\n\n6 --> 7\nYes.", shots: "1")
  expect in_cue(tab, 1, ".advice > *") == ["Stretch", "out 1.00 s later"]
  expect in_cue(tab, 1, ".silence text") == ["1.00", "2.00"]
  tab.click("Stretch cue 1")
  expect tab.value("Out time of cue 1") == "00:00:05,000"
}
