import test_tabs { css, open_tab }
import ./page { click_heading, deck, headline, in_cue, paste, top_numbers }

with test_tabs

test "the page opens on the documentary, with its troubles added up" {
  tab = open_tab("/")
  expect headline(tab) == "18 of 42 subtitles go by too fast"
  expect deck(tab)
    == "Spare time nearby would cure 11. The other 7 must lose 112 characters between them."
}

test "the verdicts follow the reading speed" {
  tab = open_tab("/")
  tab.type("Reading speed", "25")
  expect deck(tab) == "Spare time nearby would cure 1. The other must lose 10 characters."
  tab.type("Reading speed", "28")
  expect headline(tab) == "1 of 42 subtitles goes by too fast"
  expect deck(tab) == "Spare time nearby isn't enough: 2 characters must go."
  tab.type("Reading speed", "30")
  expect headline(tab) == "Every subtitle can be read in time"
}

test "the worst sort to the top, and film order comes back" {
  tab = open_tab("/")
  tab.click("Worst first")
  expect top_numbers(tab, 4) == "12 24 20 3"
  expect tab.texts(css(".pace"))[..4] == ["28.7", "25.7", "25.0", "24.4"]
  expect tab.texts(css(".excess"))[..4] == ["32", "0", "19", "18"]
  tab.click("Film order")
  expect top_numbers(tab, 4) == "1 2 3 4"
}

test "a cue is hemmed in by its neighbors even when a search hides them" {
  tab = open_tab("/")
  tab.type("Find a line", "cannot be wrong")
  expect top_numbers(tab) == "22"
  expect tab.texts(css(".advice small")) == ["in 0.06 s sooner", "out 0.24 s later"]
  tab.type("Gap that a stretch leaves", "0 ms")
  expect tab.texts(css(".advice small")) == ["out 0.30 s later"]
}

test "a chart shows the cues beside it in the film, however the table is sorted or filtered" {
  tab = open_tab("/")
  tab.click("Worst first")
  tab.type("Find a line", "giving birth")
  expect tab.texts(css(".chart .other text")) == ["4", "6"]
  expect tab.texts(css(".chart .silence text")) == ["1.20", "0.56"]
  expect tab.texts(css(".chart .shot text")) == ["shot +0.32"]
  expect tab.attribute(css(".chart .cue rect"), "x") == "141"
  expect tab.attribute(css(".chart .cue rect"), "width") == "118"
  expect tab.attribute(css(".chart .offer rect"), "x") == "116.15"
  expect tab.attribute(css(".chart .shot line"), "x1") == "275"
  expect tab.name_of(css(".chart"))
    == "2.36 s; needs 3.18 s; shot +0.32. Silence before and after: 1.20 and 0.56."
}

test "a chart's brackets and shortfall are to scale" {
  tab = open_tab("/")
  tab.type("Find a line", "made up its mind")

  // The chart starts at 45.24 s, and has 50 units to a second.
  expect tab.attribute(css(".chart .silence + .silence path"), "d") == "M268 29 v-3 H288 v3"
  expect tab.attribute(css(".chart .need path"), "d") == "M132 48 v4 H361.45 v-4"
  expect tab.attribute(css(".chart .need rect"), "x") == "268"
  width = tab.attribute(css(".chart .need rect"), "width") else ""
  expect width.to_float()?.to_fixed(2) == "93.45"
}

test "stretching a cue shortens the silence on its neighbor's chart" {
  tab = open_tab("/")
  expect in_cue(tab, 3, ".silence text") == ["1.60", "0.20"]
  tab.click("Stretch cue 2")
  expect in_cue(tab, 3, ".silence text") == ["1.05", "0.20"]
}

test "the overview marks the fast cues, and leads to one that's hidden" {
  tab = open_tab("/")
  expect tab.count(css(".overview .fast")) == 18
  tab.type("Reading speed", "28")
  expect tab.attribute(css(".overview .fast"), "height") == "89.6875%"
  expect tab.attribute(css(".overview .fast"), "x") == "{47_880.0 * 100.0 / 165_800.0}%"
  expect tab.attribute(css(".overview .fast"), "width") == "{2720.0 * 100.0 / 165_800.0}%"
  expect tab.attribute(css(".overview line"), "y1") == "12.5%"

  tab.click("Group by remedy")
  tab.click("Rewrite group")
  tab.type("Find a line", "cormorant")
  tab.click(css(".overview .fast"))
  expect tab.is_focused("Words of cue 12")
}

test "the page fits a phone, a tablet and a small laptop" {
  tab = open_tab("/")
  tab.click("Group by remedy")
  tab.click("Stretch cue 2")
  for width in [360, 700, 840, 1000, 1220] {
    tab.resize(width, 800)
    expect not tab.overflows_horizontally(css("html"))
  }
}

test "the remedy filter counts the cues as they are now" {
  tab = open_tab("/")
  tab.click("Stretch cue 2")
  tab.click("Filter by Remedy")
  expect tab.texts(css(".table-choices label")) == ["Stretch 10", "Rewrite 7", "Leave 25"]
  tab.click(css(".table-choices label", text: "Rewrite 7"))
  expect top_numbers(tab, 3) == "3 8 12"
}

test "deep in a feature film, sorting or grouping brings the top of the table into view" {
  set_time_limit(120s)
  tab = open_tab("/")
  tab.resize(1360, 800)
  cues = List.filled_by(1500, at => "{at * 4} --> {at * 4 + 2}\n{"x".repeat(10 + at % 40)}")
  paste(tab, cues.join("\n\n"))
  tab.scroll_by(css("html"), 0.0, 9000.0)
  tab.click("Worst first")
  expect 90.0 < tab.bounding_box("Words of cue 40").y < 760.0
  tab.scroll_by(css("html"), 0.0, 9000.0)
  tab.click("Group by remedy")
  expect 90.0 < tab.bounding_box("Stretch all 555").y < 760.0
  tab.click("Stretch all 555")
  expect headline(tab) == "Every subtitle can be read in time"
  expect 90.0 < tab.bounding_box("Leave alone group").y < 760.0
}

test "nothing that's clicked or typed at random breaks the page" {
  set_time_limit(120s)
  open_tab("/").run_random_steps(60)
}

test "on a phone, every heading shows whole and clear of the next" {
  set_time_limit(120s)
  tab = open_tab("/")
  click_heading(tab, "Must go")
  for width in [320, 360, 375, 414] {
    tab.resize(width, 800)
    var taken_until = 0.0
    for heading in ["No.", "Speed", "Must go", "Remedy"] {
      label = css("th span", text: heading)
      box = tab.bounding_box(label)
      expect not tab.overflows_horizontally(label) and box.x >= taken_until
      taken_until = box.x + box.width
    }

    expect not tab.overflows_horizontally(css(".cues thead tr"))
  }
}
