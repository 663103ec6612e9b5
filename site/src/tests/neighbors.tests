// A cue's neighbors are those in film order, however the table is arranged. So one film is worked
// on in two browsers, of which only one is ever sorted, grouped or filtered, and they have to
// agree.
import random
import test_tabs { BrowserTab, css, open_tab }
import ./page { click_heading, copied_out, deck, draw_paste, in_cue, paste, tides, top_numbers }

with test_tabs

const drawn_cues = 8

fn open_twins(edit dice: random.Rng) -> (BrowserTab, BrowserTab) {
  (cues, shots) = draw_paste(edit dice, drawn_cues)
  (arranged, plain) = (open_tab("/"), open_tab("/", browser: "plain"))
  for tab in [arranged, plain] {
    tab.resize(1360, 1600)
    paste(tab, cues, shots: shots)
  }

  (arranged, plain)
}

fn numbers(tab: BrowserTab) -> List<Int> {
  tab.texts(css(".cue-number")).map(text => text.to_int() else panic("a row has no number"))
}

// Returns all that each row says, and where its chart's marks are, from the top down.
fn rows(tab: BrowserTab) -> List<Text> {
  said = tab.texts(css("tr:has(.cue-number)"))
  boxes = tab.bounding_boxes(css("tr:has(.cue-number)"))
  marks = tab.bounding_boxes(css(".chart rect, .chart path"))
  List.filled_by(said.size, at => {
    drawn = marks
      .filter(mark => boxes[at].y <= mark.y < boxes[at].y + boxes[at].height)
      .map(mark => "{mark.x.to_fixed(1)}+{mark.width.to_fixed(1)}")
    expect not drawn.is_empty()
    "{said[at]} {drawn.join(" ")}"
  })
}

fn expect_same_rows(arranged: BrowserTab, plain: BrowserTab) {
  in_film_order = rows(plain)
  shown = numbers(arranged)
  expect in_film_order.size == drawn_cues and not shown.is_empty()
  expect rows(arranged) == shown.map(number => in_film_order[number - 1])
  expect deck(arranged) == deck(plain)
}

test "no order, group, search or filter changes what a row says or draws" {
  set_time_limit(120s)  // It measures every chart in two browsers, many times.
  var dice = random.new(each(1, 2, 3, 4))
  (arranged, plain) = open_twins(edit dice)

  // A second press on a heading turns the order round.
  for heading in ["No.", "Remedy", "Must go", "Must go", "Speed", "Speed"] {
    before = numbers(arranged)
    click_heading(arranged, heading)
    expect numbers(arranged) != before
    expect_same_rows(arranged, plain)
  }

  arranged.click("Group by remedy")
  expect_same_rows(arranged, plain)

  // Each search hides both neighbors of every cue that it shows.
  for tide in tides {
    arranged.type("Find a line", tide)
    expect numbers(arranged).size == drawn_cues / 2
    expect_same_rows(arranged, plain)
  }

  arranged.type("Find a line", "")
  arranged.click("Filter by Remedy")
  for choice in arranged.texts(css(".table-choices label")) {
    if choice.ends_with(" 0") { continue }
    arranged.click(css(".table-choices label", text: choice))
    expect choice.ends_with(" {numbers(arranged).size}")
    expect_same_rows(arranged, plain)
    arranged.click(css(".table-choices label", text: choice))
  }
}

test "a rewrite and a group's stretch reckon with the neighbors that are out of sight" {
  set_time_limit(120s)  // It measures every chart in two browsers.
  var dice = random.new(each(1, 2, 3, 4))
  (arranged, plain) = open_twins(edit dice)
  arranged.click("Worst first")
  arranged.click("Group by remedy")
  tide = tides[(numbers(arranged)[0] - 1) % 2]
  arranged.type("Find a line", tide)

  field = "Words of cue {numbers(arranged)[drawn_cues / 2 - 1]}"
  for tab in [arranged, plain] { tab.type(field, "{tide} {"x".repeat(60)}") }
  expect_same_rows(arranged, plain)
  for tab in [arranged, plain] { tab.press("tab") }
  arranged.click("Re-sort edited rows")
  unstretched = copied_out(plain)

  // The group is stretched at once in one browser, and a cue at a time in the other.
  easy =
    numbers(arranged).filter(number => in_cue(arranged, number, ".advice button") == ["Stretch"])
  arranged.click(css(".group .primary"))
  for number in easy { plain.click("Stretch cue {number}") }
  expect_same_rows(arranged, plain)
  stretched = copied_out(plain)
  expect stretched != unstretched and copied_out(arranged) == stretched

  arranged.click("Undo")
  expect copied_out(arranged) == unstretched
}

test "a cue is hemmed in by its neighbors even when a search hides them" {
  tab = open_tab("/")
  tab.type("Find a line", "cannot be wrong")
  expect top_numbers(tab) == "22"
  expect tab.texts(css(".advice small")) == ["in 0.06 s sooner", "out 0.24 s later"]
  tab.type("Gap that a stretch leaves", "0 ms")
  expect tab.texts(css(".advice small")) == ["out 0.30 s later"]
}
