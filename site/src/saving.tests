import test_tabs { css, open_tab, wait }
import ./page { Change, deck, headline, paste }

with test_tabs

const their_film = `{"title": "Theirs", "cues": [], "shots": []}`

test "a reload keeps the speed, the stretches and even a rewrite that's half done" {
  tab = open_tab("/")
  tab.click("Stretch cue 2")
  tab.type("Reading speed", "20")
  tab.type("Words of cue 1", "Twice a day")
  wait(1s)
  tab.reload()
  expect tab.value("Out time of cue 2") == "00:00:10,709"
  expect tab.value("Reading speed") == "20"
  expect tab.value("Words of cue 1") == "Twice a day"
}

test "a reload straight after typing keeps the words" {
  tab = open_tab("/")
  tab.type("Words of cue 1", "Twice a day")
  tab.reload()
  expect tab.value("Words of cue 1") == "Twice a day"
}

test "a tab that slept through another's work doesn't save over it" {
  tab = open_tab("/")
  tab.store(:unsent, "film", their_film, is_heard: false)
  tab.click("Stretch cue 2")
  tab.reload()
  expect tab.is_visible("Theirs")
}

test "shot changes that were left open in one tab don't replace another's" {
  (first, second) = (open_tab("/"), open_tab("/"))
  first.click("Shot changes")
  first.type("Shot changes, one a line", "9")
  paste(second, "1 --> 2\n{"x".repeat(20)}", shots: "1\n2")
  first.click("Use these times")
  expect deck(second) == "Spare time nearby isn't enough: 3 characters must go."

  // She has been warned, and what she typed is still there to use.
  expect first.has_text(css("dialog [role=alert]"), "Another tab has changed")
  first.click("Use these times")
  expect deck(second) == "Spare time nearby is enough, and not a word has to change."
}

test "two tabs work on one film, and neither can undo the other's work" {
  (first, second) = (open_tab("/"), open_tab("/"))
  first.click("Stretch cue 2")
  second.type("Words of cue 1", "Twice a day")
  second.press("tab")
  expect first.value("Words of cue 1") == "Twice a day" and first.is_disabled("Undo")
  expect second.value("Out time of cue 2") == "00:00:10,709"
}

test "a saved film is only opened if it's in film order" {
  (start, shots) = each((500, "[1, 2]"), (3000, "[1, 2]"), (500, "[2, 1]"))
  cues =
    [start, 2000].map(time => `{"span": {"start": ` + "{time}" + `, "end": 9000}, "words": "Hi"}`)
  tab = open_tab("/")
  tab.store(
    :unsent,
    "film",
    `{"title": "By hand", "cues": [` + cues.join(",") + `], "shots": ` + shots + "}",
  )
  tab.reload()
  is_in_order = start == 500 and shots == "[1, 2]"
  expect tab.is_visible(if is_in_order { "By hand" } else { "The Tide Clerk" })
}

test "a saved film that can't be read gives way to the sample" {
  tab = open_tab("/")
  tab.store(:unsent, "film", `{"title": "Torn", "cues": [`)
  tab.reload()
  expect headline(tab) == "18 of 42 subtitles go by too fast"
}

test "while storage is full she's told, and her changes wait for the next save" {
  tab = open_tab("/")
  tab.click("Stretch cue 2")
  tab.set_storage_full(true)
  for number in [5, 10] { tab.click("Stretch cue {number}") }
  expect tab.is_visible("Your changes couldn't be saved on this device.")
  tab.set_storage_full(false)
  tab.click("Undo")
  tab.reload()
  expect headline(tab) == "16 of 42 subtitles go by too fast"
}

test "once she has dismissed that notice it stays away, though her changes still aren't saved" {
  notice = "Your changes couldn't be saved on this device."
  tab = open_tab("/")
  tab.click("Stretch cue 2")
  tab.set_storage_full(true)
  tab.click("Stretch cue 5")
  expect tab.is_visible(notice)
  tab.click("Dismiss")
  tab.click("Stretch cue 10")
  expect not tab.is_visible(notice) and headline(tab) == "15 of 42 subtitles go by too fast"
  tab.reload()
  expect headline(tab) == "17 of 42 subtitles go by too fast"
}

test "any change is saved by the time that the tab is hidden, but never over another tab's" {
  set_time_limit(120s)
  tab = open_tab("/")
  tab.click("Stretch cue 2")
  has_slept = each(false, true)
  if has_slept { tab.store(:unsent, "film", their_film, is_heard: false) }
  before = tab.stored(:unsent, "film")

  Change.all[each(0..Change.all.size)].make(tab)
  tab.hide()
  expect (tab.stored(:unsent, "film") == before) == has_slept
  expect tab.is_visible("Theirs") == has_slept
}
