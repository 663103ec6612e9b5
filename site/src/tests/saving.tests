// What a reload keeps, and what happens when storage is full.
import test_tabs { open_tab, wait }
import ./page { answer, headline }

with test_tabs

test "a reload keeps the speed, the stretches and even a rewrite that's half done" {
  tab = open_tab("/")
  tab.click("Stretch cue 2")
  tab.type("Reading speed", "20")
  tab.type("Words of cue 1", "Twice a day")
  wait(1s)
  tab.reload()
  expect tab.value("Out time of cue 2") == "00:00:10,709"
  expect tab.value("Reading speed") == "20"
  expect tab.value("Words of cue 1") == "Twice a day"
}

test "a reload straight after typing keeps the words" {
  tab = open_tab("/")
  tab.type("Words of cue 1", "Twice a day")
  tab.reload()
  expect tab.value("Words of cue 1") == "Twice a day"
}

test "while storage is full she's told, and her changes wait for the next save" {
  tab = open_tab("/")
  tab.click("Stretch cue 2")
  tab.set_storage_full(true)
  for number in [5, 10] { tab.click("Stretch cue {number}") }
  expect tab.is_visible("Your changes couldn't be saved on this device.")
  tab.set_storage_full(false)
  tab.click("Undo")
  tab.reload()
  expect headline(tab) == "16 of 42 subtitles go by too fast"
}

test "once she has dismissed that notice it stays away, though her changes still aren't saved" {
  notice = "Your changes couldn't be saved on this device."
  tab = open_tab("/")
  tab.click("Stretch cue 2")
  tab.set_storage_full(true)
  tab.click("Stretch cue 5")
  expect tab.is_visible(notice)
  tab.click("Dismiss")
  tab.click("Stretch cue 10")
  expect not tab.is_visible(notice) and headline(tab) == "15 of 42 subtitles go by too fast"
  tab.reload()
  expect headline(tab) == "17 of 42 subtitles go by too fast"
}

test "a film and settings from before there were timing rules open, with the rules off" {
  tab = open_tab("/")
  cue = `{"span":{"start":9647,"end":12000},"words":"` + "x".repeat(50) + `","position":""}`
  tab.store(:unsent, "film", `{"title":"Old","cues":[` + cue + `],"shots":[12000]}`)
  tab.store(:local, "standard", `{"speed":15,"gap":84}`)
  tab.reload()
  expect tab.value("Reading speed") == "15" and tab.value("Gap that a stretch leaves") == "84"
  expect answer(tab, 1) == ["0", "Stretch", "in 0.98 s sooner"]
  tab.type("Earliest start", "0.5 s early")
  expect answer(tab, 1) == ["8", "Rewrite & stretch", "in 0.45 s sooner"]
}
