// The page fits a window of any width from 320 px up, with a touch screen or without.
import test_tabs { css }
import ./page { open_on }

with test_tabs

const widths = [320, 340, 360, 375, 384, 414, 416, 480, 640, 832, 992, 1216]

test "each of the toolbar's controls is within it and clear of the next, even at its fullest" {
  set_time_limit(120s)
  tab = open_on(each(true, false))
  tab.click("Filter by Remedy")
  tab.click(css(".table-choices label", text: "Stretch 11"))
  tab.press("escape")
  tab.click("Stretch cue 2")
  expect tab.is_visible("Re-sort edited rows")

  for width in widths {
    tab.resize(width, 800)
    expect not tab.overflows_horizontally(css("html"))
    bar = tab.bounding_box(css(".toolbar"))
    controls = tab.bounding_boxes(css(".toolbar :is(button, input)")).filter(box => box.width > 0.0)
    expect controls.size == 8 and tab.bounding_box("Find a line").width >= 60.0
    for at, box in controls {
      expect bar.x <= box.x and box.x + box.width <= bar.x + bar.width + 0.5
      expect bar.y <= box.y and box.y + box.height <= bar.y + bar.height

      // The two orders share a border.
      if controls.get(at + 1) is some(next) and next.y < box.y + box.height {
        expect box.x + box.width <= next.x + 1.0
      }
    }
  }
}

test "a row's figures show whole and clear of each other" {
  set_time_limit(120s)
  tab = open_on(each(true, false))
  for width in widths {
    tab.resize(width, 2400)
    var taken_until = 0.0
    for part in [".pace + small", ".excess + small", ".advice"] {
      target = css("#cue-3 {part}")
      box = tab.bounding_box(target)
      expect not tab.overflows_horizontally(target) and box.x >= taken_until + 4.0
      taken_until = box.x + box.width
    }
  }
}
