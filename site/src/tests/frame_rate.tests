// The frame rate, and timecode.
import test_tabs { css, open_tab, wait }
import ../rules/frames { Rate }
import ./page { answer, deck, headline, in_cue, open_with, times_of }

with test_tabs

test "a stretch ends on the first frame that will do, and leaves the in time alone" {
  (rate, end) = each(("Off", "12,412"), ("25", "12,440"), ("23.976", "12,429"))
  tab = open_with("10 --> 12\n{"x".repeat(41)}", rate: rate)
  tab.click("Stretch cue 1")
  expect times_of(tab, 1) == "10,000 to {end}"
}

test "time between the last frame and a shot change isn't counted" {
  tab = open_with("10 --> 12\n{"x".repeat(41)}", shots: "10\n12.43")
  expect answer(tab, 1) == ["0", "Stretch", "out 0.41 s later"]
  tab.type("Frame rate", "25")
  expect answer(tab, 1) == ["1", "Rewrite & stretch", "out 0.36 s later"]
  expect in_cue(tab, 1, ".excess + small") == ["room for 40"]
  expect in_cue(tab, 1, ".need text") == ["needs 2.41 s, 0.05 short"]
}

test "with a rate, the gap is in frames" {
  tab = open_with(
    "10.01 --> 12.012\n{"x".repeat(41)}\n\n12.513 --> 14.014\nHello",
    rate: "23.976",
    shots: "10.01",
  )
  tab.click("Stretch cue 1")
  expect times_of(tab, 1) == "10,010 to 12,429"
  tab.click("Undo")

  tab.type("Gap that a stretch leaves", "3 frames")
  expect in_cue(tab, 1, ".excess") == ["1"]
  tab.type("Words of cue 1", "x".repeat(40))
  tab.click("Stretch cue 1")
  expect times_of(tab, 1) == "10,010 to 12,387"
}

test "each gap is kept while the other is in use, and no setting is a step" {
  (tab, gap) = (open_tab("/"), "Gap that a stretch leaves")
  tab.type(gap, "120 ms")
  tab.type("Frame rate", "29.97")
  expect tab.value(gap) == "2"
  tab.type(gap, "1 frame")
  expect tab.is_disabled("Undo") and times_of(tab, 1) == "02,000 to 07,240"

  tab.reload()
  expect tab.value("Frame rate") == "fps_29_97" and tab.value(gap) == "1"
  tab.type("Frame rate", "Off")
  expect tab.value(gap) == "120"
}

test "at 25 frames a second, the documentary needs the same cuts" {
  tab = open_tab("/")
  tab.type("Frame rate", "25")
  expect headline(tab) == "18 of 42 subtitles go by too fast"
  expect deck(tab)
    == "Spare time nearby would cure 11. The other 7 must lose 112 characters between them."
}

test "a shot change in timecode is kept in milliseconds, whatever rate comes next" {
  (rate, time) = each(("25", "02,480"), ("23.976", "02,503"), ("29.97", "02,402"))
  tab = open_with("1 --> 2\nHello", rate: rate, shots: "00:00:02:12")
  tab.type("Frame rate", "30")
  tab.click("Shot changes")
  expect tab.value("Shot changes, one a line") == "00:00:{time}"
}

const kept_times =
  "This film's shot changes keep their times. If you gave them as timecode, enter them again."

test "correcting the rate tells her that the shot changes keep their times" {
  tab = open_with("598 --> 600\nHello", rate: "25", shots: "00:09:58:00\n00:10:00:00")
  expect not tab.is_visible(kept_times)
  tab.type("Frame rate", "23.976")
  expect tab.is_visible(kept_times)
  tab.click("Shot changes")
  expect tab.value("Shot changes, one a line") == "00:09:58,000\n00:10:00,000"
  tab.type("Shot changes, one a line", "00:09:58:00\n00:10:00:00")
  tab.click("Use these times")
  tab.click("Shot changes")
  expect tab.value("Shot changes, one a line") == "00:09:58,598\n00:10:00,600"
}

test "wherever she changes the rate, she's told just if it was on and the film has shot changes" {
  set_time_limit(120s)  // It waits out the messages of eleven changes of rate.
  (dialog, shots) = each(("", "3"), ("Shot changes", "3"), ("Paste cues", "3"), ("", ""))
  tab = open_with("1 --> 2\nHello", shots: shots)
  tab.set_frame_rate(4)
  if not dialog.is_empty() { tab.click(dialog) }
  field = if dialog.is_empty() { "Frame rate" } else { css("dialog select") }

  var before = Rate.off
  for rate in Rate.all.reversed() + Rate.all[1..] {
    wait(20s)
    tab.type(field, rate.label)
    expect tab.is_visible(kept_times) == (before != :off and not shots.is_empty())
    before = rate
  }

  wait(20s)
  if not dialog.is_empty() { tab.click("Cancel") }
  tab.type("Gap that a stretch leaves", "1 frame")
  expect not tab.is_visible(kept_times)
}

test "timecode is refused with its line, and she can choose a rate without losing it" {
  tab = open_tab("/")
  (dialog, submit) = each(("Shot changes", "Use these times"), ("Paste cues", "Open these cues"))
  tab.click(dialog)
  if dialog == "Paste cues" { tab.paste("Cues, as SRT", "1 --> 2\nHello") }
  for (rate, shot, reason) in [
    ("25", "00:00:02:25", "the frame number is too high for this frame rate."),
    ("29.97", "00:00:02;12", "a semicolon means drop-frame timecode"),
    ("Off", "00:00:02:12", "choose a frame rate to write a time as HH:MM:SS:FF."),
  ] {
    tab.type(css("dialog select"), rate)
    tab.type("Shot changes, one a line", "1\n{shot}")
    tab.click(submit)
    expect tab.has_text(css("dialog [role=alert]"), "Line 2: {reason}")
  }

  tab.type(css("dialog select"), "25")
  expect tab.count(css("dialog [role=alert]")) == 0
  tab.click(submit)
  expect tab.value("Frame rate") == "fps_25"
  tab.click("Shot changes")
  expect tab.value("Shot changes, one a line") == "00:00:01,000\n00:00:02,480"
}

test "a time can be set in timecode, or is refused with the reason" {
  tab = open_tab("/")
  for (rate, typed, reason) in [
    ("Off", "00:00:07:12", "Choose a frame rate to use 00:00:07:12."),
    ("29.97", "00:00:07;12", "00:00:07;12 is drop-frame timecode, which can't be read."),
    ("25", "00:00:07:25", "The frame number in 00:00:07:25 is too high for this frame rate."),
  ] {
    tab.type("Frame rate", rate)
    tab.type("Out time of cue 1", typed)
    tab.press("enter")
    expect tab.is_visible("{reason} The time wasn't changed.") and tab.is_disabled("Undo")
  }

  tab.type("Out time of cue 1", "00:00:07:12")
  tab.press("enter")
  expect times_of(tab, 1) == "02,000 to 07,480"
}
