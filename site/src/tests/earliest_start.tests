// The limit on how early a cue may start.
import test_tabs { BrowserTab, css }
import ../rules/srt
import ./page { answer, copied_out, deck, headline, in_cue, open_tall, open_with, times_of }

with test_tabs

// The cue needs 2.353 s, and can only get that by starting sooner.
fn open_stretched(earliest: Str) -> BrowserTab {
  tab = open_with("10 --> 12\n{"x".repeat(40)}", rate: "25", shots: "12")
  tab.type("Earliest start", earliest)
  tab.click("Stretch cue 1")
  expect times_of(tab, 1) == "09,640 to 12,000"
  tab
}

test "the earliest start is measured from the in time that she gave, even after a reload" {
  first = each("0.5 s early", "Off")
  tab = open_stretched(first)
  if first == "Off" { tab.type("Earliest start", "0.5 s early") }
  tab.reload()
  tab.type("Reading speed", "15")
  expect answer(tab, 1) == ["3", "Rewrite & stretch", "in 0.12 s sooner"]
  expect in_cue(tab, 1, ".excess + small") == ["room for 37"]

  // The chart starts at 6.82 s, and has 50 units to a second.
  expect tab.attribute(css(".chart .earliest text"), "x") == "134"
  expect tab.name_of(css(".chart")).ends_with("The earliest start holds it back.")

  tab.type("In time of cue 1", "00:00:09:15")
  tab.press("enter")
  expect tab.value("In time of cue 1") == "00:00:09,600"
  expect answer(tab, 1) == ["0", "Stretch", "in 0.28 s sooner"]
  expect tab.count(css(".chart .earliest")) == 0
  tab.click("Undo")
  expect in_cue(tab, 1, ".excess") == ["3"]
}

test "a cue that's past the limit stays there, through a rewrite or a new out time" {
  tab = open_stretched("Off")
  tab.type("Earliest start", each("0 s early", "0.25 s early"))
  for (field, typed) in [
    ("Words of cue 1", "x".repeat(41)),
    ("Out time of cue 1", "11.999"),
    ("In time of cue 1", "9.64"),
  ] {
    tab.type(field, typed)
    tab.press("enter")
    expect answer(tab, 1) == ["1", "Rewrite", "no time to borrow"]
  }

  tab.type("Earliest start", "Off")
  expect answer(tab, 1) == ["0", "Stretch", "in 0.08 s sooner"]
}

test "half a second early at most, the documentary has two cures fewer, all on frames" {
  set_time_limit(120s)  // It draws all 42 rows again at every step.
  tab = open_tall()
  tab.type("Frame rate", "25")
  tab.type("Earliest start", "0.5 s early")
  expect headline(tab) == "18 of 42 subtitles go by too fast"
  expect deck(tab)
    == "Spare time nearby would cure 9. The other 9 must lose 119 characters between them."
  expect in_cue(tab, 5, ".excess") == ["1"] and in_cue(tab, 24, ".excess") == ["5"]

  // A shot change stops cue 12, and a neighbor cue 39.
  expect [5, 24, 12, 39].map(number => in_cue(tab, number, ".earliest").size) == [1, 1, 0, 0]

  before = copied_out(tab)
  tab.click("Group by remedy")
  tab.click("Stretch all 9")
  expect headline(tab) == "9 of 42 subtitles go by too fast"
  cues = srt.read_cues(copied_out(tab))
  expect cues.size == 42 and cues.all(cue => cue.span.start % 40 == 0 and cue.span.end % 40 == 0)
  tab.click("Undo")
  expect copied_out(tab) == before
}
