// A shot change that's on a cue's edge, or just inside it.
import test_tabs
import ./page { answer, in_cue, open_with, times_of }

with test_tabs

const detected_shots = "2.002\n4.170833"

test "a cue that ends on a shot change with six decimals can't borrow past it" {
  cues = "2.002 --> 4.171\n{"x".repeat(50)}\n\n6.006 --> 8.008\nHello"
  tab = open_with(cues, rate: each("23.976", "Off"), shots: detected_shots)
  expect answer(tab, 1) == ["14", "Rewrite", "no time to borrow"]
  tab.click("Shot changes")
  expect tab.value("Shot changes, one a line") == "00:00:02,002\n00:00:04,171"
}

test "nor has it a short gap to close" {
  cues = "2.002 --> 4.171\nHello\n\n4.588 --> 8.008\nHello"
  tab = open_with(cues, rate: "23.976", shots: detected_shots)
  expect tab.is_disabled("No short gaps to close")
}

test "a cue that closes a gap ends on that shot change's own frame" {
  cues = "2.002 --> 4.004\nHello\n\n4.463 --> 8.008\nHello"
  tab = open_with(cues, rate: "23.976", shots: detected_shots)
  tab.click("Close 1 short gap")
  expect times_of(tab, 1) == "02,002 to 04,171"
}

test "a cue that starts a millisecond early can't borrow from the shot before" {
  tab = open_with(
    "4.170 --> 6.006\n{"x".repeat(45)}",
    rate: "23.976",
    shots: "00:00:04:04\n00:00:06:00",
  )
  expect answer(tab, 1) == ["14", "Rewrite", "no time to borrow"]
}

test "a shot change that's 20 ms inside a cue is on its edge, and its chart says so" {
  tab = open_with("10 --> 12\n{"x".repeat(41)}", shots: "9\n10.02\n11.98\n13")
  expect answer(tab, 1) == ["7", "Rewrite", "no time to borrow"]
  expect in_cue(tab, 1, ".shot text") == ["shot", "shot"]
}

test "one that's 21 ms inside isn't" {
  (shots, times) =
    each(("10.02\n11.979", "10,000 to 12,412"), ("10.021\n11.98", "09,588 to 12,000"))
  tab = open_with("10 --> 12\n{"x".repeat(41)}", shots: shots)
  tab.click("Stretch cue 1")
  expect times_of(tab, 1) == times
}

test "a time set by hand is rounded before it's compared with a shot change" {
  tab = open_with("10 --> 12\n{"x".repeat(41)}", rate: "25", shots: "10\n12")
  tab.type("Out time of cue 1", "12.0204")
  tab.press("enter")
  expect times_of(tab, 1) == "10,000 to 12,020"
  expect answer(tab, 1) == ["7", "Rewrite", "no time to borrow"]

  tab.type("Out time of cue 1", "12.0205")
  tab.press("enter")
  expect times_of(tab, 1) == "10,000 to 12,021"
  tab.click("Stretch cue 1")
  expect times_of(tab, 1) == "10,000 to 12,440"
}
