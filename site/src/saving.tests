import test_tabs { open_tab, wait }
import ./page { headline }

with test_tabs

test "a reload keeps the speed, the stretches and even a rewrite that's half done" {
  tab = open_tab("/")
  tab.click("Stretch cue 2")
  tab.type("Reading speed", "20")
  tab.type("Words of cue 1", "Twice a day")
  wait(1s)
  tab.reload()
  expect tab.value("Out time of cue 2") == "00:00:10,709"
  expect tab.value("Reading speed") == "20"
  expect tab.value("Words of cue 1") == "Twice a day"
}

test "two tabs work on one film, and neither can undo the other's work" {
  (first, second) = (open_tab("/"), open_tab("/"))
  first.click("Stretch cue 2")
  second.type("Words of cue 1", "Twice a day")
  second.press("tab")
  expect first.value("Words of cue 1") == "Twice a day" and first.is_disabled("Undo")
  expect second.value("Out time of cue 2") == "00:00:10,709"
}

test "a saved film that can't be read gives way to the sample" {
  tab = open_tab("/")
  tab.store(:unsent, "film", `{"title": "Torn", "cues": [`)
  tab.reload()
  expect headline(tab) == "18 of 42 subtitles go by too fast"
}
