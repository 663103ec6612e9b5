// The headline and the drawing of the whole film.
import test_tabs { css, open_tab }
import ./page { deck, headline }

with test_tabs

test "the page opens on the documentary, with its troubles added up" {
  tab = open_tab("/")
  expect headline(tab) == "18 of 42 subtitles go by too fast"
  expect deck(tab)
    == "Spare time nearby would cure 11. The other 7 must lose 112 characters between them."
}

test "the verdicts follow the reading speed" {
  tab = open_tab("/")
  tab.type("Reading speed", "25")
  expect deck(tab) == "Spare time nearby would cure 1. The other must lose 10 characters."
  tab.type("Reading speed", "28")
  expect headline(tab) == "1 of 42 subtitles goes by too fast"
  expect deck(tab) == "Spare time nearby isn't enough: 2 characters must go."
  tab.type("Reading speed", "30")
  expect headline(tab) == "Every subtitle can be read in time"
}

test "the overview marks the fast cues, and leads to one that's hidden" {
  tab = open_tab("/")
  expect tab.count(css(".overview .fast")) == 18
  tab.type("Reading speed", "28")
  expect tab.attribute(css(".overview .fast"), "height") == "89.6875%"
  expect tab.attribute(css(".overview .fast"), "x") == "{47_880.0 * 100.0 / 165_800.0}%"
  expect tab.attribute(css(".overview .fast"), "width") == "{2720.0 * 100.0 / 165_800.0}%"
  expect tab.attribute(css(".overview line"), "y1") == "12.5%"

  tab.click("Group by remedy")
  tab.click("Rewrite group")
  tab.type("Find a line", "cormorant")
  tab.click(css(".overview .fast"))
  expect tab.is_focused("Words of cue 12")
}
