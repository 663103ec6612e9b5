// The button that closes short gaps.
import test_tabs { BrowserTab, css, open_tab }
import ./page { answer, copied_out, open_with, times_of, top_numbers }

with test_tabs

const nothing_to_close = "No short gaps to close"
const gap_field = "Gap that a stretch leaves"

const reds_and_blues =
  "10 --> 12\nRed one\n\n12.3 --> 14\nRed two\n\n20 --> 22\nBlue one\n\n22.3 --> 24\nBlue two"

fn hellos(times: [Str]) -> Text { times.map(span => "{span}\nHello").join("\n\n") }

// Returns the out times of the rows that are showing, in the film's first minute.
fn out_times(tab: BrowserTab) -> List<Text> {
  tab.texts(css(".cue-number"))
    .map(number => tab.value("Out time of cue {number}").replace("00:00:", ""))
}

test "one press closes the gaps under half a second, and one undo takes it back" {
  tab = open_with(hellos(["10 --> 12", "12.3 --> 14", "14.499 --> 16", "16.5 --> 18"]))
  before = copied_out(tab)
  tab.click("Close 2 short gaps")
  expect tab.is_visible("Closed 2 short gaps. One Undo takes it back.")
  expect copied_out(tab) == before.replace("12,000", "12,220").replace("14,000", "14,419")
  expect tab.is_disabled(nothing_to_close)

  tab.click("Undo")
  expect copied_out(tab) == before and not tab.is_disabled("Close 2 short gaps")
}

test "a gap is only short if it's longer than the one that she has chosen" {
  tab = open_with(hellos(["10 --> 12", "12.08 --> 14", "14.04 --> 16", "16.081 --> 18"]))
  tab.click("Close 1 short gap")
  expect out_times(tab) == ["12,000", "14,000", "16,001", "18,000"]
  tab.click("Undo")

  tab.type(gap_field, "120 ms")
  expect tab.is_disabled(nothing_to_close)
  tab.type(gap_field, "0 ms")
  tab.click("Close 3 short gaps")
  expect out_times(tab) == ["12,080", "14,040", "16,081", "18,000"]
}

test "with a rate, a cue ends on the last frame that leaves the gap" {
  (gap, end) = each(("2 frames", "12,200"), ("3 frames", "12,160"))
  tab = open_with(hellos(["10 --> 12", "12.31 --> 14"]), rate: "25")
  tab.type(gap_field, gap)
  tab.click("Close 1 short gap")
  expect times_of(tab, 1) == "10,000 to {end}" and times_of(tab, 2) == "12,310 to 14,000"
}

test "a gap that no later frame would close isn't counted" {
  cues = hellos(["10.010 --> 12.095", "12.179 --> 14.014", "14.431 --> 16.016"])
  tab = open_with(cues, rate: "23.976")
  tab.click("Close 1 short gap")
  expect out_times(tab) == ["12,095", "14,348", "16,016"]
}

test "a cue that must be rewritten is stretched too" {
  tab = open_with("0 --> 2\n{"x".repeat(41)}\n\n2.4 --> 4\nHello")
  expect answer(tab, 1) == ["2", "Rewrite & stretch", "out 0.30 s later"]
  tab.click("Close 1 short gap")
  expect times_of(tab, 1) == "00,000 to 02,320"
  expect answer(tab, 1) == ["2", "Rewrite", "no time to borrow"]
}

test "so is one that must be retimed, even though that doesn't cure it" {
  tab = open_with("10 --> 10.4\nNo.\n\n10.8 --> 13\nHello", shots: "10")
  tab.type("Least time on screen", "1 s")
  expect answer(tab, 1)[1] == "Retime"
  tab.click("Close 1 short gap")
  expect tab.is_visible("Closed 1 short gap. One Undo takes it back.")
  expect times_of(tab, 1) == "10,000 to 10,720" and answer(tab, 1)[1] == "Retime"
}

test "the gap that a stretch leaves short is closed, and a reload keeps that" {
  tab = open_with("0 --> 2\n{"x".repeat(36)}\n\n2.4 --> 4\nHello")
  tab.click("Stretch cue 1")
  expect times_of(tab, 1) == "00,000 to 02,118"
  tab.click("Close 1 short gap")
  expect times_of(tab, 1) == "00,000 to 02,320"
  tab.reload()
  expect times_of(tab, 1) == "00,000 to 02,320"
}

test "a press leaves out the cues that a search has hidden, but not their neighbors" {
  tab = open_with(reds_and_blues)
  tab.type("Find a line", each("Red", "Red one"))
  tab.click("Close 1 short gap")
  expect tab.is_visible("Closed 1 short gap. One Undo takes it back.")
  expect tab.is_disabled(nothing_to_close)
  tab.type("Find a line", "")
  expect out_times(tab) == ["12,220", "14,000", "22,000", "24,000"]
  expect tab.is_visible("Close 1 short gap")
}

test "a press goes by the rows that a filter is showing, even one that's only frozen there" {
  tab = open_with("10 --> 12\n{"x".repeat(36)}\n\n12.4 --> 14\nHello\n\n14.3 --> 16\nHello")
  tab.click("Filter by Remedy")
  tab.click(css(".table-choices label", text: "Stretch 1"))
  tab.press("escape")
  tab.click("Stretch cue 1")
  expect top_numbers(tab) == "1"
  tab.click("Close 1 short gap")
  expect top_numbers(tab) == ""
  expect copied_out(tab).contains("00:00:12,320") and copied_out(tab).contains("00:00:14,000")
}

test "neither the order nor a folded group changes which gaps are closed" {
  tab = open_with(reds_and_blues)
  tab.click("Worst first")
  tab.click("Group by remedy")
  tab.click("Leave alone group")
  tab.click("Close 2 short gaps")
  tab.click("Film order")
  tab.click("Group by remedy")
  expect out_times(tab) == ["12,220", "14,000", "22,220", "24,000"]
}

test "no cue crosses a shot change, and the number follows new ones" {
  tab = open_with(reds_and_blues)
  tab.click("Shot changes")
  tab.type("Shot changes, one a line", "12\n22.1")
  tab.click("Use these times")
  tab.click("Close 1 short gap")
  expect out_times(tab) == ["12,000", "14,000", "22,100", "24,000"]
  expect tab.is_disabled(nothing_to_close)
}

fn hello_and_letters(count: Int, until: Str = "14.4") -> BrowserTab {
  open_with("10 --> 12\nHello\n\n12.4 --> {until}\n{"x".repeat(count)}", shots: until)
}

test "a press leaves the next cue its offer, even if a search has hidden it" {
  tab = hello_and_letters(39)
  tab.type("Find a line", each("", "Hello"))
  tab.click("Close 1 short gap")
  expect times_of(tab, 1) == "10,000 to 12,025"
  expect tab.is_visible("Narrowed 1 short gap. One Undo takes it back.")
  tab.type("Find a line", "")
  tab.click("Stretch cue 2")
  expect times_of(tab, 2) == "12,105 to 14,400"
}

test "a press costs a cue that must be rewritten no character" {
  tab = hello_and_letters(60)
  expect answer(tab, 2)[0] == "21"
  tab.click("Close 1 short gap")
  expect times_of(tab, 1) == "10,000 to 12,025" and answer(tab, 2)[0] == "21"
}

test "a gap that's all offered isn't counted, and the number follows her typing" {
  tab = hello_and_letters(39, until: "14.375")
  expect tab.is_disabled(nothing_to_close)
  tab.press_in("Words of cue 2", "ctrl+end")
  tab.press("backspace")
  expect tab.is_enabled("Close 1 short gap")
  tab.press("escape")
  expect tab.is_disabled(nothing_to_close)
}

test "a gap that a shot change keeps open is said to be narrowed" {
  tab = open_with(hellos(["10 --> 12", "12.3 --> 14", "14.3 --> 16"]), shots: "12.04")
  tab.click("Close 2 short gaps")
  expect out_times(tab) == ["12,040", "14,220", "16,000"]
  expect tab.is_visible("Closed 1 short gap and narrowed 1. One Undo takes it back.")
}

test "in a feature film, both of the message's numbers have their commas" {
  set_time_limit(120s)  // It works on 2,002 cues.
  cues = List.filled_by(2002, at => "{at * 2}.3 --> {at * 2 + 2}\nHello").join("\n\n")
  tab = open_tab("/")
  tab.click("Paste cues")
  tab.paste("Cues, as SRT", cues)
  tab.paste("Shot changes, one a line", List.filled_by(1000, at => "{at * 2 + 2}.1").join("\n"))
  tab.click("Open these cues")
  tab.click("Close 2,001 short gaps")
  expect tab.is_visible("Closed 1,001 short gaps and narrowed 1,000. One Undo takes it back.")
}

test "one click keeps her typing and then closes the gaps, as two steps" {
  (field, typed, kept, closed) = each(
    ("Words of cue 1", "Hi ", "Hi", "2 short gaps"),
    ("Out time of cue 2", "19.7", "00:00:19,700", "3 short gaps"),
    ("Out time of cue 1", "11", "00:00:11,000", "1 short gap"),
  )
  tab = open_with(reds_and_blues)
  tab.type(field, typed)
  tab.hover("Close 2 short gaps")
  tab.pointer_down()
  tab.pointer_up()
  expect tab.is_visible("Closed {closed}. One Undo takes it back.")
  expect tab.is_disabled(nothing_to_close)
  tab.click("Undo")
  expect tab.value(field) == kept and tab.is_visible("Close {closed}")
}

test "after a press by the keyboard, Ctrl+Z still undoes it and Tab goes on to the table" {
  tab = open_with(reds_and_blues)
  tab.press_in("Close 2 short gaps", "enter")
  expect tab.is_disabled(nothing_to_close)
  if each(true, false) {
    tab.press("ctrl+z")
    expect out_times(tab) == ["12,000", "14,000", "22,000", "24,000"]
  } else {
    tab.press("tab")
    expect tab.count(css(".cues:focus-within")) == 1
  }
}
