// Her film never goes without a word, whether it can't be read or is about to be replaced.
import test_tabs { BrowserTab, css, open_tab, wait }
import ./page { Change, headline, paste, title }

with test_tabs

const torn = `{"title": "Torn", "cues": [`

fn is_told(tab: BrowserTab) -> Bool {
  tab.is_visible("Your saved film couldn't be read. This is the sample.")
}

fn warnings(tab: BrowserTab) -> List<Text> { tab.texts(css("dialog p", showing: "out first")) }

fn warning(title: Str) -> Text {
  "This will replace “{title}”. Copy it out first if you want to keep it."
}

fn open_torn() -> BrowserTab {
  tab = open_tab("/")
  tab.store(:unsent, "film", torn)
  tab.reload()
  tab
}

test "a saved film that can't be read gives way to the sample" {
  expect headline(open_torn()) == "18 of 42 subtitles go by too fast"
}

test "she's told at each visit that the saved film couldn't be read, until she opens another" {
  tab = open_tab("/")
  expect not is_told(tab)
  paste(tab, "1 --> 2\nMine")
  saved = tab.stored(:unsent, "film") else panic("the film wasn't saved")
  tab.store(:unsent, "film", saved[..saved.size / 2], is_heard: false)
  for _ in 0..2 {
    tab.reload()
    expect title(tab) == "The Tide Clerk" and is_told(tab)
  }

  tab.click("Paste cues")
  expect warnings(tab).is_empty()
  tab.paste("Cues, as SRT", "1 --> 2\nHello")
  tab.type("Title", "Episode 1")
  tab.click("Open these cues")
  expect title(tab) == "Episode 1" and not is_told(tab)
}

test "Paste cues and Sample name the film that they'll replace" {
  tab = open_tab("/")
  tab.click("Paste cues")
  tab.paste("Cues, as SRT", "1 --> 2\nHello")
  tab.type("Title", "Episode 1")
  tab.click("Open these cues")
  tab.click(each("Paste cues", "Sample"))
  expect warnings(tab) == [warning("Episode 1")]
}

// How a tab comes to find what's saved.
type Finding = reload | other_tab | next_save

test "however the sample comes to take her film's place, she's told each time" {
  set_time_limit(120s)  // It pastes and damages a film six times.
  finding = each(Finding.reload, :other_tab, :next_save)
  damages: List<Text?> = [
    torn,
    "",
    "null",
    `{"title": "No cues"}`,
    `{"title": "Out of order", "cues": [], "shots": [2, 1]}`,
  ]
  tab = open_tab("/")
  for damage in damages + [none] {
    paste(tab, "1 --> 2\n{"x".repeat(20)}")
    expect not is_told(tab)
    tab.store(:unsent, "film", damage, is_heard: finding == :other_tab)
    if finding == :reload { tab.reload() }
    if finding == :next_save { tab.click("Stretch cue 1") }

    // An open page still has her film, and only gives it up if it's been erased.
    if finding != :reload and damage is not none {
      expect title(tab) == "Untitled" and not is_told(tab)
      tab.click("Undo")
      continue
    }

    is_first_visit = damage is none and finding == :reload
    expect title(tab) == "The Tide Clerk" and is_told(tab) == not is_first_visit
    expect tab.stored(:unsent, "film") == damage
  }
}

test "the message and what was saved outlast all that doesn't change the film" {
  tab = open_torn()
  tab.type("Reading speed", "20")
  tab.type("Words of cue 1", "Hi")
  wait(1m)
  tab.press("escape")
  for key in ["ctrl+end", "space", "tab"] { tab.press(key) }
  for button in ["Worst first", "Shot changes", "Use these times", "Sample", "Open it"] {
    tab.click(button)
  }

  expect is_told(tab) and tab.stored(:unsent, "film") == torn
}

test "a dismissed message stays away until the sample next takes a saved film's place" {
  tab = open_torn()
  tab.click(each("OK", "Dismiss"))
  tab.type("Words of cue 1", "Hi")
  tab.press("escape")
  expect not is_told(tab) and tab.stored(:unsent, "film") == torn
  tab.reload()
  expect is_told(tab)
}

test "she's told of an unreadable film that turns up after the sample has opened" {
  tab = open_tab("/")
  tab.store(:unsent, "film", torn)
  expect is_told(tab)

  // A change ends the message even if it can't be saved.
  tab.set_storage_full(true)
  tab.click("Stretch cue 2")
  expect not is_told(tab)
}

test "any change to the sample ends the message, and makes it a film to be warned about" {
  tab = open_torn()
  each(Change.typing, :rewrite, :time, :stretch, :group, :shots, :paste).make(tab)
  tab.hide()
  tab.show()
  expect not is_told(tab) and tab.stored(:unsent, "film") != torn
  for button in ["Paste cues", "Sample"] {
    tab.click(button)
    expect warnings(tab) == [warning(title(tab))]
    tab.press("escape")
  }
}

test "an open dialog names the film that another tab has opened since" {
  tab = open_torn()
  tab.click(each("Paste cues", "Sample"))
  expect warnings(tab).is_empty()
  paste(open_tab("/"), "1 --> 2\nTheirs")
  expect warnings(tab) == [warning("Untitled")] and not is_told(tab)
}

test "a saved film is only opened if it's in film order" {
  (start, shots) = each((500, "[1, 2]"), (3000, "[1, 2]"), (500, "[2, 1]"))
  cues =
    [start, 2000].map(time => `{"span": {"start": ` + "{time}" + `, "end": 9000}, "words": "Hi"}`)
  tab = open_tab("/")
  tab.store(
    :unsent,
    "film",
    `{"title": "By hand", "cues": [` + cues.join(",") + `], "shots": ` + shots + "}",
  )
  tab.reload()
  is_in_order = start == 500 and shots == "[1, 2]"
  expect tab.is_visible(if is_in_order { "By hand" } else { "The Tide Clerk" })
}
