// The browser's tabs share one film, and none may undo or save over another's work.
import test_tabs { css, open_tab }
import ./page { Change, deck, paste }

with test_tabs

const their_film = `{"title": "Theirs", "cues": [], "shots": []}`

test "a tab that slept through another's work doesn't save over it" {
  tab = open_tab("/")
  tab.store(:unsent, "film", their_film, is_heard: false)
  tab.click("Stretch cue 2")
  tab.reload()
  expect tab.is_visible("Theirs")
}

test "shot changes that were left open in one tab don't replace another's" {
  (first, second) = (open_tab("/"), open_tab("/"))
  first.click("Shot changes")
  first.type("Shot changes, one a line", "9")
  paste(second, "1 --> 2\n{"x".repeat(20)}", shots: "1\n2")
  first.click("Use these times")
  expect deck(second) == "Spare time nearby isn't enough: 3 characters must go."

  // She has been warned, and what she typed is still there to use.
  expect first.has_text(css("dialog [role=alert]"), "Another tab has changed")
  first.click("Use these times")
  expect deck(second) == "Spare time nearby is enough, and not a word has to change."
}

test "two tabs work on one film, and neither can undo the other's work" {
  (first, second) = (open_tab("/"), open_tab("/"))
  first.click("Stretch cue 2")
  second.type("Words of cue 1", "Twice a day")
  second.press("tab")
  expect first.value("Words of cue 1") == "Twice a day" and first.is_disabled("Undo")
  expect second.value("Out time of cue 2") == "00:00:10,709"
}

test "any change is saved by the time that the tab is hidden, but never over another tab's" {
  tab = open_tab("/")
  tab.click("Stretch cue 2")
  has_slept = each(false, true)
  if has_slept { tab.store(:unsent, "film", their_film, is_heard: false) }
  before = tab.stored(:unsent, "film")

  Change.all[each(0..Change.all.size)].make(tab)
  tab.hide()
  expect (tab.stored(:unsent, "film") == before) == has_slept
  expect tab.is_visible("Theirs") == has_slept
}

test "a half-typed time doesn't outlast its film" {
  tab = open_tab("/")
  tab.type("Out time of cue 2", "11")
  paste(open_tab("/"), "1 --> 2\nTheirs")
  expect tab.is_disabled("Undo")
}
