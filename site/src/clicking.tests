// One click both keeps what she has typed and works the control that she pressed.
import test_tabs { open_tab }
import ./page { paste }

with test_tabs

test "a click on the row below a rewrite with blank lines keeps the words and stretches the cue" {
  tab = open_tab("/")
  paste(tab, "1 --> 3\nHello\n\n10 --> 12\n{"x".repeat(51)}")
  tab.type("Words of cue 1", "Hello")
  for key in ["shift+enter", "t", "h", "e", "r", "e", "shift+enter", "shift+enter"] {
    tab.press(key)
  }

  tab.hover("Stretch cue 2")
  tab.pointer_down()
  tab.pointer_up()
  expect tab.value("Out time of cue 2") == "00:00:13,000"
  expect tab.value("Words of cue 1") == "Hello\nthere"
}
