// A line of 51 letters, which needs 3 s and has 2, ends together with the cue after it.
import test_tabs { BrowserTab }
import ./page { answer, in_cue, open_with, times_of }

with test_tabs

fn open_line_and(second: Str, third: Str = "20 --> 22\nHello", shots: Str = "10") -> BrowserTab {
  open_with("10 --> 12\n{"x".repeat(51)}\n\n{second}\n\n{third}", shots: shots)
}

test "a line that ends with a sign lingers into the silence after them" {
  sign_start = each(11, 10)
  tab = open_line_and("{sign_start} --> 12\nEXIT")
  expect answer(tab, 1) == ["0", "Stretch", "out 1.00 s later"]
  expect in_cue(tab, 1, ".silence text") == ["10.00", "8.00"]
  tab.click("Stretch cue 1")
  expect times_of(tab, 1) == "10,000 to 13,000" and times_of(tab, 2) == "{sign_start},000 to 12,000"
}

test "a line that the silence can't cure still gets it, and loses less" {
  tab = open_line_and("11 --> 12\nEXIT", shots: "10\n12.5")
  expect in_cue(tab, 1, ".excess") == ["9"] and in_cue(tab, 1, ".excess + small") == ["room for 42"]
}

test "if the silence could cure either, it cures the earlier" {
  tab = open_line_and("11 --> 12\n{"x".repeat(34)}")
  expect answer(tab, 1) == ["0", "Stretch", "out 1.00 s later"]
  expect answer(tab, 2) == ["17", "Rewrite", "no time to borrow"]
}

test "the first starts sooner if that lets both be cured" {
  tab = open_line_and("11 --> 12\n{"x".repeat(34)}", shots: "")
  tab.click("Group by remedy")
  tab.click("Stretch all 2")
  expect times_of(tab, 1) == "09,000 to 12,000" and times_of(tab, 2) == "11,000 to 13,000"
  tab.click("Undo")
  expect times_of(tab, 1) == "10,000 to 12,000" and times_of(tab, 2) == "11,000 to 12,000"
}

test "the later gets the silence if it leaves enough to cure the next cue too" {
  tab = open_line_and(
    "11 --> 12\n{"x".repeat(25)}",
    third: "13.5 --> 14.5\n{"x".repeat(30)}",
    shots: "10\n14.5",
  )
  tab.click("Group by remedy")
  tab.click("Stretch all 2")
  expect times_of(tab, 2) == "11,000 to 12,471" and times_of(tab, 3) == "12,735 to 14,500"
  expect in_cue(tab, 1, ".excess") == ["17"]
}
