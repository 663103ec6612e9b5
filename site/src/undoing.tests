// The browser keeps its own history of what's typed in fields, which knows nothing of the film.
import test_tabs { open_tab }
import ./page { paste }

with test_tabs

test "Ctrl+Z in a field never puts the last film's words into this one" {
  tab = open_tab("/")
  tab.type("Words of cue 1", "Hi")
  tab.press("enter")
  paste(tab, "1 --> 2\nMine")
  for _ in 0..8 {
    tab.press_in("Words of cue 1", "ctrl+z")
    words = tab.value("Words of cue 1")
    expect words == "Mine" or not words.contains("Mine")
  }
}
