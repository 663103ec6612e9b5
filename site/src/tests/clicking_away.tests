// One click both keeps what she has typed and works the control that she pressed.
import test_tabs { BrowserTab, css, open_tab }
import ./page { click_heading, paste }

with test_tabs

test "a click on the row below a rewrite with blank lines keeps the words and stretches the cue" {
  tab = open_tab("/")
  paste(tab, "1 --> 3\nHello\n\n10 --> 12\n{"x".repeat(51)}")
  tab.type("Words of cue 1", "Hello")
  for key in ["shift+enter", "t", "h", "e", "r", "e", "shift+enter", "shift+enter"] {
    tab.press(key)
  }

  tab.hover("Stretch cue 2")
  tab.pointer_down()
  tab.pointer_up()
  expect tab.value("Out time of cue 2") == "00:00:13,000"
  expect tab.value("Words of cue 1") == "Hello\nthere"
}

// Keeping each of these moves something: the rows below, the toolbar's buttons or the whole table.
table Typing  | field: Str          | typed: Str               | kept: Str {
  blank_lines | "Words of cue 1"    | "Hello\n\n\n\nthere\n\n" | "Hello\nthere"
  rewrite     | "Words of cue 1"    | "Hi "                    | "Hi"
  time        | "Out time of cue 1" | "1.1"                    | "00:00:01,100"
}

fn open_while(typing: Typing, width: Int) -> BrowserTab {
  tab = open_tab("/")
  tab.resize(width, 1600)
  paste(tab, "1 --> 3\nHello\n\n10 --> 12\n{"x".repeat(51)}", shots: "1\n1.1")
  tab.click("Worst first")
  click_heading(tab, "Speed")
  tab.type(typing.field, "")
  tab.paste(typing.field, typing.typed)
  tab
}

// A button shrinks a little about its center while it's pressed. Layout goes in 64ths of a pixel.
fn centers(tab: BrowserTab) -> List<(F64, F64)> {
  tab.bounding_boxes(css("button, input, textarea")).map(
    box => ((128.0 * box.x + 64.0 * box.width).round(), (128.0 * box.y + 64.0 * box.height).round())
  )
}

test "no control moves during a press, and her typing is kept as it ends" {
  typing = each(Typing.blank_lines, :rewrite, :time)
  (width, control) = each(
    (1280, "Stretch cue 2"),
    (1280, "Words of cue 2"),
    (390, "In time of cue 2"),
    (390, "Filter by Remedy"),
  )
  tab = open_while(typing, width)
  tab.hover(control)
  before = centers(tab)
  tab.pointer_down()
  expect centers(tab) == before

  tab.pointer_up()
  expect tab.value(typing.field) == typing.kept
  expect match control {
    "Stretch cue 2" => tab.value("Out time of cue 2") == "00:00:13,000"
    "Filter by Remedy" => tab.is_visible(css(".table-choices"))
    else => tab.is_focused(control)
  }
}

test "a tap keeps her typing and then stretches, as two steps" {
  typing = each(Typing.blank_lines, :time)
  tab = open_while(typing, 390)
  tab.tap("Stretch cue 2")
  expect tab.value("Out time of cue 2") == "00:00:13,000"
  tab.tap("Undo")
  expect tab.value("Out time of cue 2") == "00:00:12,000" and tab.value(typing.field) == typing.kept
}

test "a press that makes no click keeps her typing too" {
  typing = each(Typing.blank_lines, :time)
  tab = open_while(typing, 1600)
  if each(true, false) {
    tab.hover("Stretch cue 2")
    tab.pointer_down()
    tab.point_at(css("html"), 5.0, 5.0)
    tab.pointer_up()
  } else {
    tab.right_click("Stretch cue 2")
  }

  expect tab.value(typing.field) == typing.kept and tab.is_visible("Stretch cue 2")
}
