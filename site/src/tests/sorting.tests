// Sorting, grouping and filtering the table, and when its rows move.
import test_tabs { BrowserTab, css, open_tab }
import ./page { click_heading, groups, headline, open_tall, paste, top_numbers }

with test_tabs

test "the worst sort to the top, and film order comes back" {
  tab = open_tab("/")
  tab.click("Worst first")
  expect top_numbers(tab, 4) == "12 24 20 3"
  expect tab.texts(css(".pace"))[..4] == ["28.7", "25.7", "25.0", "24.4"]
  expect tab.texts(css(".excess"))[..4] == ["32", "0", "19", "18"]
  tab.click("Film order")
  expect top_numbers(tab, 4) == "1 2 3 4"
}

test "grouping puts the easy cues first, each group in the table's order" {
  tab = open_tall()
  tab.click("Worst first")
  tab.click("Group by remedy")
  expect groups(tab) == [
    "11 cues, which spare time will cure",
    "7 cues, with 112 characters to go",
    "24 cues, which can be read in time",
  ]
  expect top_numbers(tab, 11) == "24 5 35 16 2 30 15 22 10 26 38"
  tab.click("Stretch group")
  expect top_numbers(tab, 7) == "12 20 3 39 27 8 32"
}

test "the remedy filter counts the cues as they are now" {
  tab = open_tab("/")
  tab.click("Stretch cue 2")
  tab.click("Filter by Remedy")
  expect tab.texts(css(".table-choices label")) == ["Stretch 10", "Rewrite 7", "Leave 25"]
  tab.click(css(".table-choices label", text: "Rewrite 7"))
  expect top_numbers(tab, 3) == "3 8 12"
}

test "deep in a feature film, sorting or grouping brings the top of the table into view" {
  set_time_limit(120s)  // It works on 1,500 cues.
  tab = open_tab("/")
  tab.resize(1360, 800)
  cues = List.filled_by(1500, at => "{at * 4} --> {at * 4 + 2}\n{"x".repeat(10 + at % 40)}")
  paste(tab, cues.join("\n\n"))
  tab.scroll_by(css("html"), 0.0, 9000.0)
  tab.click("Worst first")
  expect 90.0 < tab.bounding_box("Words of cue 40").y < 760.0
  tab.scroll_by(css("html"), 0.0, 9000.0)
  tab.click("Group by remedy")
  expect 90.0 < tab.bounding_box("Stretch all 555").y < 760.0
  tab.click("Stretch all 555")
  expect headline(tab) == "Every subtitle can be read in time"
  expect 90.0 < tab.bounding_box("Leave alone group").y < 760.0
}

test "a row that no longer matches the search stays until she re-sorts" {
  tab = open_tall()
  tab.type("Find a line", "disgrace")
  tab.type("Words of cue 39", "She writes badly.")
  tab.press("enter")
  expect top_numbers(tab) == "39"
  tab.click("Re-sort edited rows")
  expect top_numbers(tab) == ""
}

// Returns the order that shows as pressed, and then any heading that shows as sorted, highest
// first.
fn shown_order(tab: BrowserTab) -> List<Text> {
  tab.texts(css(".orders [aria-pressed=true], th[aria-sort=descending] button > span:first-child"))
}

test "with no least time, Worst first and the Speed heading light each other up" {
  tab = open_tab("/")
  click_heading(tab, "Speed", times: 2)
  expect top_numbers(tab, 4) == "12 24 20 3" and shown_order(tab) == ["Worst first", "Speed"]
  if each(true, false) {
    tab.click("Film order")
    expect shown_order(tab) == ["Film order"]
    tab.click("Worst first")
    expect shown_order(tab) == ["Worst first", "Speed"]
  }

  tab.type("Least time on screen", "1 s")
  expect shown_order(tab) == ["Worst first"]
}

test "a sort by speed outlasts turning the least time off and on, unless she searches meanwhile" {
  tab = open_tab("/")
  tab.type("Least time on screen", "1 s")
  click_heading(tab, "Speed", times: 2)
  expect shown_order(tab) == ["Speed"]
  tab.type("Least time on screen", "Off")
  expect shown_order(tab) == ["Worst first", "Speed"]
  has_searched = each(false, true)
  if has_searched { tab.type("Find a line", "tide") }
  tab.type("Least time on screen", "1 s")
  expect shown_order(tab) == [if has_searched { "Worst first" } else { "Speed" }]
}

test "Worst first comes back when a second sort is taken off it, even if the least time has gone" {
  tab = open_tab("/")
  tab.type("Least time on screen", "1 s")
  tab.click("Worst first")
  tab.key_down("shift")
  click_heading(tab, "Must go")
  tab.key_up("shift")
  tab.type("Least time on screen", "Off")
  expect shown_order(tab) == []
  tab.key_down("shift")
  click_heading(tab, "Must go", times: 2)
  expect shown_order(tab) == ["Worst first", "Speed"]
}
