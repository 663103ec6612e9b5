// The least time on screen, and the remedy Retime.
import test_tabs { BrowserTab, css }
import ./page {
  answer, click_heading, deck, groups, headline, in_cue, open_with, times_of, top_numbers,
}

with test_tabs

test "a cue that's too brief is in trouble at its true speed, until it's stretched" {
  (rate, end) = each(("Off", "10,833"), ("24", "10,833"), ("25", "10,840"))
  tab = open_with("10 --> 10.4\nNo.", rate: rate)
  expect answer(tab, 1) == ["–", "Reads in time"]

  tab.type("Least time on screen", "5/6 s")
  tab.reload()
  expect headline(tab) == "1 of 1 subtitle goes by too fast"
  expect in_cue(tab, 1, ".trouble") == ["7.5", "too brief"]
  expect in_cue(tab, 1, ".need text") == ["needs 0.83 s"]
  expect tab.count(css(".overview .fast.brief")) == 1

  tab.click("Stretch cue 1")
  expect times_of(tab, 1) == "10,000 to {end}" and in_cue(tab, 1, ".trouble").is_empty()
}

// The first two cues want the same silence.
fn open_rivals(least: Str) -> BrowserTab {
  cues = "10 --> 10.4\nNo.\n\n11 --> 12\n{"x".repeat(25)}\n\n20 --> 22\n{"x".repeat(30)}"
  tab = open_with(cues, rate: "25", shots: "10\n12")
  tab.type("Least time on screen", least)
  tab
}

test "a cue that's too brief competes for silence like any other" {
  tab = open_rivals("5/6 s")
  tab.click("Stretch cue 1")
  expect times_of(tab, 1) == "10,000 to 10,840" and in_cue(tab, 2, ".excess") == ["7"]
}

test "a cue that can't reach the least time is to be retimed, and leaves the silence to another" {
  tab = open_rivals("1 s")
  expect answer(tab, 1) == ["–", "Retime", "too little to borrow"]
  expect headline(tab) == "2 of 3 subtitles go by too fast"
  expect deck(tab) == "Spare time nearby would cure 1. That leaves 1 to retime."

  tab.click("Group by remedy")
  expect top_numbers(tab) == "2 1 3"
  tab.click("Stretch it")
  expect times_of(tab, 2) == "10,520 to 12,000" and times_of(tab, 1) == "10,000 to 10,400"
}

test "Retime has its own group, filter choice and count, and asks for no cut" {
  tab = open_rivals("1 s")
  for (number, size) in [(1, 20), (2, 30)] { tab.type("Words of cue {number}", "x".repeat(size)) }
  tab.click("Group by remedy")
  expect answer(tab, 1)[0] == "–" and in_cue(tab, 1, "mark").join("") == ""
  expect deck(tab)
    == "Spare time nearby isn't enough. That leaves 1 to rewrite, with 5 characters to go, "
      + "and 1 to retime."
  expect tab.texts(css(".fold")) == ["Rewrite", "Retime", "Leave alone"]
  expect groups(tab)[1] == "1 cue, too brief even with the silence that's left"

  tab.click("Filter by Remedy")
  expect tab.texts(css(".table-choices label")) == ["Stretch 0", "Rewrite 1", "Retime 1", "Leave 1"]
  tab.click(css(".table-choices label", text: "Retime 1"))
  expect top_numbers(tab) == "1"

  // She can still clear the choice once it no longer applies.
  tab.press("escape")
  tab.type("Least time on screen", "Off")
  tab.click(css("[aria-label^='Filter by Remedy']"))
  tab.click(css(".table-choices label", text: "Retime 0"))
  expect top_numbers(tab).size == 5
}

test "a cue that she has retimed stays under Retime until she re-sorts" {
  tab = open_with("10 --> 10.4\nNo.\n\n20 --> 20.4\nNo.", shots: "10\n10.4\n20\n20.4")
  tab.type("Least time on screen", "1 s")
  tab.click("Group by remedy")
  tab.type("Out time of cue 1", "11")
  tab.press("enter")
  expect tab.texts(css(".fold, .cue-number")) == ["Retime", "1", "2"]
  expect groups(tab) == ["2 cues, with 1 still to retime"]
  tab.click("Re-sort edited rows")
  expect tab.texts(css(".fold, .cue-number")) == ["Retime", "2", "Leave alone", "1"]
}

test "Worst first puts a cue that's too brief above faster ones that read in time" {
  tab = open_rivals("Off")
  tab.click("Worst first")
  tab.type("Find a line", "x")
  tab.type("Find a line", "")
  expect top_numbers(tab) == "2 3 1"
  tab.type("Least time on screen", "1 s")
  expect top_numbers(tab) == "2 1 3" and tab.attribute("Worst first", "aria-pressed") == "true"

  // The Speed heading still goes by true speed.
  tab.click("Film order")
  click_heading(tab, "Speed", times: 2)
  expect top_numbers(tab) == "2 3 1" and tab.attribute("Worst first", "aria-pressed") == "false"
  tab.click("Worst first")
  expect top_numbers(tab) == "2 1 3"
}
