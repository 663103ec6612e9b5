// Her film never goes without a word.
import test_tabs { BrowserTab, css, open_tab }
import ./page { paste }

with test_tabs

fn is_told(tab: BrowserTab) -> Bool {
  tab.is_visible("Your saved film couldn't be read. This is the sample.")
}

fn title(tab: BrowserTab) -> Text { tab.texts(css(".film-title")).join("") }

fn warnings(tab: BrowserTab) -> List<Text> { tab.texts(css("dialog p", showing: "out first")) }

fn warning(title: Str) -> Text {
  "This will replace “{title}”. Copy it out first if you want to keep it."
}

test "she's told at each visit that the saved film couldn't be read, until she opens another" {
  tab = open_tab("/")
  expect not is_told(tab)
  paste(tab, "1 --> 2\nMine")
  saved = tab.stored(:unsent, "film") else panic("the film wasn't saved")
  tab.store(:unsent, "film", saved[..saved.size / 2], is_heard: false)
  for _ in 0..2 {
    tab.reload()
    expect title(tab) == "The Tide Clerk" and is_told(tab)
  }

  tab.click("Paste cues")
  expect warnings(tab).is_empty()
  tab.paste("Cues, as SRT", "1 --> 2\nHello")
  tab.type("Title", "Episode 1")
  tab.click("Open these cues")
  expect title(tab) == "Episode 1" and not is_told(tab)
}

test "Paste cues and Sample name the film that they'll replace" {
  tab = open_tab("/")
  tab.click("Paste cues")
  tab.paste("Cues, as SRT", "1 --> 2\nHello")
  tab.type("Title", "Episode 1")
  tab.click("Open these cues")
  tab.click(each("Paste cues", "Sample"))
  expect warnings(tab) == [warning("Episode 1")]
}
