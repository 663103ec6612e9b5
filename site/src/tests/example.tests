// The example in README.md, which is the whole job from pasting to copying out.
import test_tabs { open_tab }
import ./page { answer, deck, paste }

with test_tabs

const two_cues = """
  1
  00:00:01,000 --> 00:00:02,500
  The road floods twice a day.

  2
  00:00:04,000 --> 00:00:06,000
  Nobody crosses it without asking me first.

  """

test "she pastes two cues, stretches one, rewrites the other and copies them out" {
  tab = open_tab("/")
  paste(tab, two_cues, shots: "4\n6")
  expect tab.is_visible("Opened 2 cues. Undo brings back the last film.")
  expect answer(tab, 1) == ["0", "Stretch", "out 0.15 s later"]
  expect answer(tab, 2) == ["8", "Rewrite", "no time to borrow"]

  tab.click("Group by remedy")
  tab.click("Stretch it")
  expect tab.value("Out time of cue 1") == "00:00:02,648"
  expect tab.is_visible("Stretched 1 cue. One Undo takes it back.")

  tab.type("Words of cue 2", "Nobody crosses without asking me.")
  tab.press("enter")
  expect deck(tab) == "Nothing is left to stretch or to cut. The cues are ready to copy out."

  tab.click("Copy out")
  tab.click("Copy")
  expect tab.is_visible("Copied 2 cues.")
  expect tab.copied() == """
    1
    00:00:01,000 --> 00:00:02,648
    The road floods twice a day.

    2
    00:00:04,000 --> 00:00:06,000
    Nobody crosses without asking me.

    """
}
