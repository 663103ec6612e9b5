// What the page says while the caret is still in a cue's words.
import random
import test_tabs { BrowserTab, css, open_tab }
import ./page {
  answer, deck, draw_paste, groups, headline, in_cue, open_tall, open_with, paste, top_numbers,
}

with test_tabs

const longer_fourth = "I'm eighty-one years old, you know."

test "longer words borrow more of the silence" {
  tab = open_tab("/")
  tab.type("Words of cue 2", "Somebody has to say when it is safe to cross.")
  if each(false, true) { tab.press("enter") }
  expect answer(tab, 2) == ["0", "Stretch", "out 0.61 s later"]
  expect deck(tab)
    == "Spare time nearby would cure 11. The other 7 must lose 112 characters between them."
}

test "shorter words borrow less, and Stretch gives what the row said" {
  tab = open_tab("/")
  tab.type("Words of cue 2", "Somebody must say when it's safe to go.")
  if each(false, true) { tab.press("enter") }
  expect answer(tab, 2) == ["0", "Stretch", "out 0.26 s later"]
  tab.click("Stretch cue 2")
  expect tab.value("Out time of cue 2") == "00:00:10,415"
}

test "a cue that read in time borrows from its neighbor's share, until Escape" {
  tab = open_tab("/")
  tab.type("Words of cue 4", longer_fourth)
  is_kept = each(false, true)
  if is_kept { tab.press("enter") }
  expect answer(tab, 4) == ["0", "Stretch", "in 0.08 s sooner", "out 0.62 s later"]
  expect in_cue(tab, 4, "mark").join("") == ""
  expect in_cue(tab, 3, ".excess") == ["20"]
  expect in_cue(tab, 3, ".excess + small") == ["room for 59"]
  expect deck(tab)
    == "Spare time nearby would cure 12. The other 7 must lose 114 characters between them."
  if is_kept { return }

  tab.press("escape")
  expect answer(tab, 4) == ["–", "Reads in time"]
  expect in_cue(tab, 3, ".excess") == ["18"] and tab.is_disabled("Undo")
  expect deck(tab)
    == "Spare time nearby would cure 11. The other 7 must lose 112 characters between them."
}

test "the groups' headings follow the typing, and their rows stay in place" {
  tab = open_tall()
  tab.click("Worst first")
  tab.click("Group by remedy")
  order = top_numbers(tab)
  tab.type("Words of cue 4", longer_fourth)
  if each(false, true) { tab.press("enter") }
  expect top_numbers(tab) == order
  expect groups(tab) == [
    "11 cues, which spare time will cure",
    "7 cues, with 114 characters to go",
    "24 cues, with 1 still to stretch",
  ]
}

test "the count falls key by key to what the silence can hold" {
  tab = open_tall()
  tab.type("Words of cue 10", "x".repeat(70))
  expect in_cue(tab, 10, ".excess") == ["2"] and in_cue(tab, 10, "mark") == ["xx"]
  expect in_cue(tab, 10, ".excess + small") == ["room for 68"]
  tab.press("backspace")
  expect in_cue(tab, 10, ".excess") == ["1"]
  tab.press("backspace")
  if each(false, true) { tab.press("enter") }
  expect answer(tab, 10) == ["0", "Stretch", "in 0.84 s sooner", "out 1.40 s later"]
}

test "a cut that wins a silence costs the neighbor at the same key" {
  tab = open_tab("/")
  paste(tab, "1 --> 2.4\n{"x".repeat(40)}\n\n3.4 --> 4.7\n{"x".repeat(34)}", shots: "1\n4.7")
  expect answer(tab, 1)[0] == "13" and answer(tab, 2)[1] == "Stretch"
  tab.press_in("Words of cue 1", "ctrl+end")
  tab.press("backspace")
  if each(false, true) { tab.press("enter") }
  expect answer(tab, 1) == ["0", "Stretch", "out 0.90 s later"]
  expect answer(tab, 2) == ["12", "Rewrite", "no time to borrow"]
}

test "words are counted as they would be kept, and marked as they were typed" {
  tab = open_tab("/")
  paste(tab, "1 --> 2\nTide", shots: "1\n2")
  tab.type("Words of cue 1", "0:0:5 -->  low tide now")
  is_kept = each(false, true)
  if is_kept { tab.press("enter") }
  expect tab.value("Words of cue 1")
    == if is_kept { "0:0:5 → low tide now" } else { "0:0:5 -->  low tide now" }
  expect in_cue(tab, 1, ".excess") == ["3"] and in_cue(tab, 1, "mark") == ["now"]
}

test "a key in a feature film reaches its row and the totals" {
  set_time_limit(120s)  // It works on 2,000 cues.
  tab = open_tab("/")
  cues = List.filled_by(2000, at => "{at * 4} --> {at * 4 + 2}\n{"x".repeat(34)}")
  paste(tab, cues.join("\n\n"))
  tab.press_in("Words of cue 2", "x")
  expect answer(tab, 2) == ["0", "Stretch", "out 0.06 s later"]
  expect headline(tab) == "1 of 2,000 subtitles goes by too fast"
}

// Besides plain words, these have all that's tidied when words are kept, some of which changes
// their count.
const pieces: List<Text> = [
  "a",
  "tide ",
  "the ferry ",
  "été",
  "  ",
  "\n\n",
  "<i>",
  "<font\tcolor=red>",
  "\n0:05 --> 0:06 ",
  "\n0:0:5 --> 0:0:6 ",
]

const drawn_cues = 4

// Returns all that the page says or draws about the cues, from the top down, but for their words.
fn figures(tab: BrowserTab) -> List<Text> {
  said =
    tab.texts(css(".lead hgroup, .group, .cue-number, .figure, .figure + small, .advice, svg text"))
  marked = tab.texts(css("mark")).map(mark => mark.replace("-->", "→").words().list().join(" "))
  drawn = tab.bounding_boxes(css(".chart rect, .chart path, .overview rect"))
    .map(box => "{box.x.to_fixed(1)} {box.width.to_fixed(1)} {box.height.to_fixed(1)}")

  said + marked + drawn
}

fn times(tab: BrowserTab) -> List<Text> {
  List.filled_by(drawn_cues, at => {
    "{tab.value("In time of cue {at + 1}")} {tab.value("Out time of cue {at + 1}")}"
  })
}

test "whatever is typed, keeping it changes no figure, and Escape puts them all back" {
  set_time_limit(120s)  // It measures every chart thirty times.
  var dice = random.new(each(1, 2, 3, 4))
  (cues, shots) = draw_paste(edit dice, drawn_cues)
  tab = open_with(cues, shots: shots)
  tab.click("Worst first")
  tab.click("Group by remedy")
  pasted_times = times(tab)

  for _ in 0..10 {
    field = "Words of cue {1 + dice.below(drawn_cues)}"
    words = List.filled_by(dice.below(12), _ => pieces[dice.below(pieces.size)]).join("")
    before = figures(tab)
    tab.type(field, "")
    tab.paste(field, words)
    expect tab.value(field) == words and times(tab) == pasted_times

    shown = figures(tab)
    key = ["enter", "tab", "escape"][dice.below(3)]
    tab.press(key)
    expect figures(tab) == if key == "escape" { before } else { shown }
  }

  expect times(tab) == pasted_times
}
