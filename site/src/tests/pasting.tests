// Pasting cues and shot changes in, and copying cues out.
import test_tabs { css, open_tab }
import ./page { copied_out, deck, headline, in_cue, paste, title, top_numbers }

with test_tabs

// Each has 34 characters and needs 2 s. The second between them could cure either, but not both.
const rivals = """
  1
  00:00:01,000 --> 00:00:02,400
  <i>The postman didn't check the tide.</i>

  2
  00:00:03,400 --> 00:00:04,700
  The postman didn't
  check the time.

  """

test "two cues that want one silence go in, and come out without sharing it" {
  tab = open_tab("/")
  tab.type("Find a line", "cormorant")
  paste(tab, rivals, shots: "1\n4.7")
  tab.click("Worst first")
  expect top_numbers(tab) == "2 1"

  // The second is left from 3.08 s to 4.7 s, which is room for 27.
  expect in_cue(tab, 2, ".excess") == ["7"]

  tab.click("Stretch cue 1")
  tab.click("Copy out")
  expect tab.is_visible("1 cue is still too fast.")
  tab.click("Copy")
  stretched = rivals.replace("02,400", "03,000")
  expect tab.copied() == stretched
  tab.click("Download")
  expect tab.downloads().map(file => (file.name, file.text())) == [("Untitled.srt", stretched)]
}

test "a paste with a mistake changes nothing, and is still there to mend" {
  tab = open_tab("/")
  paste(tab, " ")
  expect tab.is_visible("Paste at least one cue.")
  backwards = rivals.replace("04,700", "03,000")
  tab.type("Cues, as SRT", backwards)
  tab.click("Open these cues")
  expect tab.is_visible("Cues. Line 6: this cue has to end after it starts.")

  tab.press("escape")
  expect headline(tab) == "18 of 42 subtitles go by too fast"
  tab.click("Paste cues")
  expect tab.value("Cues, as SRT") == backwards
}

const tide_table = """
  1
  00:00:01,000 --> 00:00:04,000
  Low tide today:
  10:30 --> 11:45

  2
  00:00:05,000 --> 00:00:07,000
  Hello

  """

test "words that look like short times stay in their cue, even through a rewrite" {
  tab = open_tab("/")
  paste(tab, tide_table)
  expect top_numbers(tab) == "1 2" and copied_out(tab) == tide_table
  tab.type("Words of cue 1", "Low tide:\n10:30 --> 11:45")
  expect copied_out(tab) == tide_table.replace(" today", "")
}

test "in a file with no blank lines, mistyped times are refused with their line" {
  right = "1\n00:00:01,000 --> 00:00:02,000\nHi\n2\n00:00:05,000 --> 00:00:07,000\nHello"
  tab = open_tab("/")
  paste(tab, right.replace("05,000 -->", each("05,000 ->", "05;000 -->")))
  expect tab.has_text(css("dialog [role=alert]"), "Cues. Line 5: ")
  tab.type("Cues, as SRT", right)
  tab.click("Open these cues")
  expect top_numbers(tab) == "1 2" and tab.value("Words of cue 1") == "Hi"
}

test "a mistake in the shot changes, or a file that isn't UTF-8, opens nothing" {
  tab = open_tab("/")
  paste(tab, rivals, shots: "1\nlater")
  expect tab.is_visible(
    "Shot changes. Line 2: write a shot change as 00:01:02,500, or in seconds as 62.5."
  )
  tab.add_file("Latin.srt", "text/plain", [0x63, 0x61, 0x66, 0xe9])
  tab.drop_files(css(".drop-zone"), ["Latin.srt"])
  expect tab.is_visible("That file isn't UTF-8 text.") and tab.value("Cues, as SRT") == rivals
  tab.press("escape")
  expect headline(tab) == "18 of 42 subtitles go by too fast"
}

test "a dropped file names the film, and Undo brings it back after the sample" {
  tab = open_tab("/")
  tab.add_file("Low water.srt", "text/plain", rivals.bytes)
  tab.click("Paste cues")
  tab.drop_files(css(".drop-zone"), ["Low water.srt"])
  tab.click("Open these cues")
  tab.click("Sample")
  tab.click("Open it")
  expect title(tab) == "The Tide Clerk"
  tab.click("Undo")
  expect title(tab) == "Low water"
}

test "taking a shot change away frees the silence behind it" {
  tab = open_tab("/")
  paste(tab, rivals, shots: "4.7\n1")
  tab.click("Shot changes")
  expect tab.value("Shot changes, one a line") == "00:00:01,000\n00:00:04,700"
  tab.type("Shot changes, one a line", "1\nlater")
  tab.click("Use these times")
  expect tab.is_visible("Line 2: write a shot change as 00:01:02,500, or in seconds as 62.5.")
  tab.type("Shot changes, one a line", "1")
  tab.click("Use these times")
  expect deck(tab) == "Spare time nearby is enough, and not a word has to change."
  tab.click("Undo")
  expect deck(tab) == "Spare time nearby would cure 1. The other must lose 7 characters."
}

test "a download has the trimmed title, and each cue's position outlasts changes and a reload" {
  tab = open_tab("/")
  tab.click("Paste cues")
  tab.paste("Cues, as SRT", "7\n00:00:10,000 --> 00:00:12,000 X1:40 X2:600\n{"x".repeat(41)}")
  tab.type("Title", "  Reel 2  ")
  tab.click("Open these cues")
  tab.click("Stretch cue 1")
  tab.type("Words of cue 1", "Hello")
  tab.reload()
  tab.click("Copy out")
  tab.click("Download")
  expect tab.downloads().map(file => (file.name, file.text()))
    == [("Reel 2.srt", "1\n00:00:10,000 --> 00:00:12,412 X1:40 X2:600\nHello\n")]
}

test "words that are two full times with no arrow are copied out as typed, but can't be pasted back" {
  words = "Lap times:\n00:01:23,456 00:01:22,901"
  tab = open_tab("/")
  paste(tab, "10 --> 12\nHello")
  tab.type("Words of cue 1", words)
  text = copied_out(tab)
  expect text == "1\n00:00:10,000 --> 00:00:12,000\n{words}\n"
  paste(tab, text)
  expect tab.is_visible("Cues. Line 4: write the times as 00:00:01,000 --> 00:00:03,500.")
}
