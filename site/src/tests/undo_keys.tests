// Ctrl+Z and Ctrl+Shift+Z in a field. The browser keeps its own history of what's typed there,
// which knows nothing of the film.
import test_tabs { open_tab }
import ./page { paste }

with test_tabs

test "Ctrl+Z in a field never puts the last film's words into this one" {
  tab = open_tab("/")
  tab.type("Words of cue 1", "Hi")
  tab.press("enter")
  paste(tab, "1 --> 2\nMine")
  for _ in 0..8 {
    tab.press_in("Words of cue 1", "ctrl+z")
    words = tab.value("Words of cue 1")
    expect words == "Mine" or not words.contains("Mine")
  }
}

// The ways in which the page replaces what has been typed in a field.
type Replacement = escape | undo | enter_and_stretch | other_tab

test "once the page has set a field, Ctrl+Z and Ctrl+Shift+Z there do what the buttons do" {
  field = each("Words of cue 1", "Out time of cue 1")
  replacement = each(Replacement.escape, :undo, :enter_and_stretch, :other_tab)
  tab = open_tab("/")
  paste(tab, "1 --> 2.125\nThe road is under water by 6")
  tab.press_in(field, "end")
  tab.press("backspace")
  match replacement {
    :escape => tab.press("escape")
    :undo => tab.click("Undo")
    :enter_and_stretch => {
      tab.press("enter")
      tab.click("Stretch cue 1")
    }
    :other_tab => {
      tab.press("enter")
      paste(open_tab("/"), "3 --> 4\nTheirs")
    }
  }

  // The browser's history is shared by all fields, so the search box can reach this one's.
  before = tab.value(field)
  tab.press_in("Find a line", "ctrl+z")
  expect tab.value(field) == before

  if tab.is_enabled("Undo") { tab.click("Undo") }
  undone = tab.value(field)
  tab.press_in(field, "ctrl+shift+z")
  expect tab.value(field) == before
  tab.press_in(field, "ctrl+z")
  expect tab.value(field) == undone
}

test "while she types, Ctrl+Z takes back her keys and no more" {
  (field, kept) = each(("Words of cue 4", "I'm eighty-one."), ("Out time of cue 4", "00:00:16,560"))
  tab = open_tab("/")
  tab.press_in(field, "end")
  for key in ["backspace", "escape", "end", "7"] { tab.press(key) }
  for _ in 0..3 {
    tab.press("ctrl+z")
    expect tab.value(field) == kept
  }

  tab.press("ctrl+shift+z")
  expect tab.value(field) == "{kept}7"
}
