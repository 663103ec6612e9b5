// Each row's chart. ../drawing/strip.tests has the rules for laying one out.
import test_tabs { css, open_tab }
import ./page { in_cue }

with test_tabs

test "a chart shows the cues beside it in the film, however the table is sorted or filtered" {
  tab = open_tab("/")
  tab.click("Worst first")
  tab.type("Find a line", "giving birth")
  expect tab.texts(css(".chart .other text")) == ["4", "6"]
  expect tab.texts(css(".chart .silence text")) == ["1.20", "0.56"]
  expect tab.texts(css(".chart .shot text")) == ["shot +0.32"]
  expect tab.attribute(css(".chart .cue rect"), "x") == "141"
  expect tab.attribute(css(".chart .cue rect"), "width") == "118"
  expect tab.attribute(css(".chart .offer rect"), "x") == "116.15"
  expect tab.attribute(css(".chart .shot line"), "x1") == "275"
  expect tab.name_of(css(".chart"))
    == "2.36 s; needs 3.18 s; shot +0.32. Silence before and after: 1.20 and 0.56."
}

test "a chart's brackets and shortfall are to scale" {
  tab = open_tab("/")
  tab.type("Find a line", "made up its mind")

  // The chart starts at 45.24 s, and has 50 units to a second.
  expect tab.attribute(css(".chart .silence + .silence path"), "d") == "M268 29 v-3 H288 v3"
  expect tab.attribute(css(".chart .need path"), "d") == "M132 48 v4 H361.45 v-4"
  expect tab.attribute(css(".chart .need rect"), "x") == "268"
  width = tab.attribute(css(".chart .need rect"), "width") else ""
  expect width.to_float()?.to_fixed(2) == "93.45"
}

test "stretching a cue shortens the silence on its neighbor's chart" {
  tab = open_tab("/")
  expect in_cue(tab, 3, ".silence text") == ["1.60", "0.20"]
  tab.click("Stretch cue 2")
  expect in_cue(tab, 3, ".silence text") == ["1.05", "0.20"]
}
