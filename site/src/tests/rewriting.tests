// Rewriting a cue's words in place.
import test_tabs { open_tab }
import ../sample/sample
import ./page { groups, headline, in_cue, open_on, open_tall, top_numbers }

with test_tabs

const first_try = "Her handwriting is quite honestly a disgrace."

test "the excess counts down as she types, and the row stays where it is" {
  set_time_limit(120s)  // It draws all 42 rows again at every step.
  tab = open_tall()
  tab.click("Worst first")
  tab.click("Group by remedy")
  tab.click("Stretch all 11")
  expect in_cue(tab, 39, ".excess") == ["7"] and in_cue(tab, 39, "mark") == ["sgrace."]

  tab.type("Words of cue 39", "Her handwriting is honestly a disgrace.")
  expect in_cue(tab, 39, ".excess") == ["1"] and in_cue(tab, 39, "mark") == ["."]
  expect in_cue(tab, 39, ".figure + small") == ["39 chars", "room for 38"]
  expect in_cue(tab, 39, ".need text") == ["needs 2.30 s, 0.06 short"]
  expect groups(tab)[0] == "7 cues, with 106 characters to go"

  tab.type("Words of cue 39", "Her handwriting is a real disgrace.")
  tab.press("enter")
  expect tab.is_focused("Words of cue 27")
  expect in_cue(tab, 39, ".excess") == ["0"]
  expect top_numbers(tab, 7) == "12 20 3 39 27 8 32"

  tab.click(each("Re-sort edited rows", "Worst first"))
  expect top_numbers(tab, 7) == "39 12 20 3 27 8 32"
  expect not tab.is_visible("Re-sort edited rows")
}

test "a cue that's been cut enough can be stretched straight from its field" {
  tab = open_tall()
  tab.click("Group by remedy")
  tab.type("Words of cue 39", "Her handwriting is a real disgrace.")
  tab.click(each("Stretch cue 39", "Stretch the 1 ready"))
  expect in_cue(tab, 39, ".advice") == ["Reads in time"]
  expect headline(tab) == "17 of 42 subtitles go by too fast"

  tab.click("Undo")
  expect tab.value("Words of cue 39") == "Her handwriting is a real disgrace."
  tab.click("Undo")
  expect tab.value("Words of cue 39") == first_try and tab.is_disabled("Undo")
}

test "Escape or Undo takes back a rewrite that's half done" {
  tab = open_tall()
  tab.type("Words of cue 39", "Her")
  tab.type("Words of cue 39", "Her hand")
  if each(true, false) { tab.press("escape") } else { tab.click("Undo") }
  expect tab.value("Words of cue 39") == first_try and tab.is_disabled("Undo")
}

test "a rewrite is kept without its blank lines when she goes to another cue" {
  tab = open_tall()
  tab.type("Words of cue 39", " Awful \n\nhandwriting.\n")
  tab.type("Words of cue 40", "Punctual, though.")
  expect tab.value("Words of cue 39") == "Awful\nhandwriting."
}

test "Enter comes round to a cue that's far off the screen" {
  tab = open_tab("/")
  tab.resize(1360, 600)
  tab.focus("Words of cue 3")
  for next in [8, 12, 20, 27, 32, 39, 3] {
    tab.press("enter")
    expect tab.is_focused("Words of cue {next}")
    expect 90.0 < tab.bounding_box("Words of cue {next}").y < 560.0
  }
}

test "Shift+Enter makes a new line, and so does Enter on a touch screen" {
  is_touch = each(false, true)
  tab = open_on(is_touch)
  tab.type("Words of cue 1", "Twice")
  tab.press(if is_touch { "enter" } else { "shift+enter" })
  expect tab.value("Words of cue 1") == "Twice\n"
}

test "cutting exactly what each row asks for finishes the film" {
  tab = open_tab("/")
  tab.resize(1360, 1200)
  tab.click("Group by remedy")
  tab.click("Stretch all 11")
  for (number, cut) in [(3, 18), (8, 14), (12, 32), (20, 19), (27, 14), (32, 8), (39, 7)] {
    expect in_cue(tab, number, ".excess") == ["{cut}"]
    tab.type("Words of cue {number}", "")
    tab.paste(
      "Words of cue {number}",
      "x".repeat(sample.documentary().cues[number - 1].words.size - cut),
    )
  }

  // Cue 12 had no time to borrow, so cutting it was enough.
  tab.click("Stretch the 6 ready")
  expect headline(tab) == "Every subtitle can be read in time"
}
