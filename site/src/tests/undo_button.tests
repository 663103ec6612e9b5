// A click on Undo while she's typing takes back that typing, and nothing else.
import test_tabs { BrowserTab, css, open_tab }
import ./page { headline, open_tall, paste, top_numbers }

with test_tabs

test "Undo takes back a stray space, and not the group's stretch before it" {
  tab = open_tall()
  tab.click("Group by remedy")
  tab.click("Stretch all 11")
  words = tab.value("Words of cue 1")
  tab.press_in("Words of cue 1", "ctrl+end")
  tab.press("space")
  expect tab.value("Words of cue 1") == "{words} "

  tab.click("Undo")
  expect tab.value("Words of cue 1") == words
  expect headline(tab) == "7 of 42 subtitles go by too fast"
  tab.click("Undo")
  expect headline(tab) == "18 of 42 subtitles go by too fast"
}

// There's a step to undo and one to redo.
fn open_between_steps() -> BrowserTab {
  tab = open_tab("/")
  paste(tab, "1 --> 2\nThe road is under water\n\n5 --> 6\nThe ferry has gone home")
  for button in ["Group by remedy", "Stretch cue 1", "Stretch cue 2", "Undo"] { tab.click(button) }
  tab
}

test "whatever she has typed in any of a cue's fields, Undo takes back just that" {
  set_time_limit(120s)  // It types and undoes eight texts.
  field = each("Words of cue 1", "In time of cue 1", "Out time of cue 1")
  is_touch = each(false, true)
  tab = open_between_steps()
  kept = tab.value(field)

  // Stretching cue 1 afresh leaves its row frozen in its old group.
  for button in ["Undo", "Stretch cue 1"] { tab.click(button) }

  // Some of these would be a step, some would change nothing and some would be refused.
  for typed in ["{kept} ", "{kept}\n\n", kept, "", "soon", "0.5", "3", "5.5"] {
    tab.type(field, "")
    tab.paste(field, typed)
    if is_touch { tab.tap("Undo") } else { tab.click("Undo") }
    expect tab.value(field) == kept and headline(tab) == "1 of 2 subtitles goes by too fast"
    expect tab.is_visible("Re-sort edited rows") and top_numbers(tab) == "1 2"
  }

  tab.click("Undo")
  expect headline(tab) == "2 of 2 subtitles go by too fast"
}

test "Redo brings back typing that would have changed the film" {
  (field, typed) = each(("Words of cue 1", "Flooded"), ("Out time of cue 1", "00:00:03,000"))
  tab = open_between_steps()
  tab.type(field, typed)
  tab.click("Undo")
  tab.click("Redo")
  expect tab.value(field) == typed
}

test "however she leaves spaces and blank lines, they aren't a step" {
  tab = open_between_steps()
  for way in ["tab", "enter", "escape", "Find a line", "Undo"] {
    tab.press_in("Words of cue 1", "ctrl+end")
    for key in ["space", "shift+enter"] { tab.press(key) }
    if way is "Find a line" | "Undo" { tab.click(way) } else { tab.press(way) }
    expect tab.value("Words of cue 1") == "The road is under water"
  }

  (button, outcome) = each(
    ("Undo", "2 of 2 subtitles go by too fast"),
    ("Redo", "Every subtitle can be read in time"),
  )
  tab.click(button)
  expect headline(tab) == outcome
}

test "Undo takes back typing that has been scrolled out of sight" {
  field = each("Words of cue 1", "Out time of cue 1")
  tab = open_tab("/")
  paste(tab, List.filled_by(200, at => "{at * 4} --> {at * 4 + 2}\nHello").join("\n\n"))
  kept = tab.value(field)
  tab.type(field, "{kept} ")
  tab.scroll_by(css("#cue-2"), 0.0, 9000.0)
  expect tab.count(css("#cue-5")) == 0 and tab.is_focused(field)
  tab.click("Undo")
  tab.click(css(".overview rect:first-of-type"))
  expect tab.value(field) == kept
}
