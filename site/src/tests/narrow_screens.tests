// The page fits a window of any width from 320 px up, with a touch screen or without.
import test_tabs { css, open_tab }
import ./page { click_heading, open_on }

with test_tabs

const widths = [320, 340, 360, 375, 384, 414, 416, 480, 640, 832, 992, 1216]

test "each of the toolbar's controls is within it and clear of the next, even at its fullest" {
  set_time_limit(120s)  // It lays the page out at twelve widths.
  tab = open_on(each(true, false))
  tab.click("Filter by Remedy")
  tab.click(css(".table-choices label", text: "Stretch 11"))
  tab.press("escape")
  tab.click("Stretch cue 2")
  expect tab.is_visible("Re-sort edited rows")

  for width in widths {
    tab.resize(width, 800)
    expect not tab.overflows_horizontally(css("html"))
    bar = tab.bounding_box(css(".toolbar"))
    controls = tab.bounding_boxes(css(".toolbar :is(button, input)")).filter(box => box.width > 0.0)
    expect controls.size == 8 and tab.bounding_box("Find a line").width >= 60.0
    for at, box in controls {
      expect bar.x <= box.x and box.x + box.width <= bar.x + bar.width + 0.5
      expect bar.y <= box.y and box.y + box.height <= bar.y + bar.height

      // The two orders share a border.
      if controls.get(at + 1) is some(next) and next.y < box.y + box.height {
        expect box.x + box.width <= next.x + 1.0
      }
    }
  }
}

test "a row's figures show whole and clear of each other" {
  set_time_limit(120s)  // It lays a tall page out at twelve widths.
  tab = open_on(each(true, false))
  for width in widths {
    tab.resize(width, 2400)
    var taken_until = 0.0
    for part in [".pace + small", ".excess + small", ".advice"] {
      target = css("#cue-3 {part}")
      box = tab.bounding_box(target)
      expect not tab.overflows_horizontally(target) and box.x >= taken_until + 4.0
      taken_until = box.x + box.width
    }
  }
}

test "the page fits a phone, a tablet and a small laptop" {
  set_time_limit(120s)  // It lays the page out at five widths.
  tab = open_tab("/")
  tab.click("Group by remedy")
  tab.click("Stretch cue 2")
  for width in [360, 700, 840, 1000, 1220] {
    tab.resize(width, 800)
    expect not tab.overflows_horizontally(css("html"))
  }
}

test "on a phone, every heading shows whole and clear of the next" {
  tab = open_tab("/")
  click_heading(tab, "Must go")
  for width in [320, 360, 375, 414] {
    tab.resize(width, 800)
    var taken_until = 0.0
    for heading in ["No.", "Speed", "Must go", "Remedy"] {
      label = css("th span", text: heading)
      box = tab.bounding_box(label)
      expect not tab.overflows_horizontally(label) and box.x >= taken_until
      taken_until = box.x + box.width
    }

    expect not tab.overflows_horizontally(css(".cues thead tr"))
  }
}

test "on a phone, the button for short gaps is between the toolbar and the table after a search" {
  tab = open_tab("/")
  tab.resize(375, 700)
  tab.scroll_by(css("html"), 0.0, 3000.0)
  tab.type("Find a line", each("e", "giving birth"))
  button = tab.bounding_box(css(".short-gaps button"))
  (toolbar, heads) = (tab.bounding_box(css(".toolbar")), tab.bounding_box(css(".cues thead")))
  expect toolbar.y + toolbar.height <= button.y and button.y + button.height <= heads.y
  expect not tab.overflows_horizontally(css("html"))
}
