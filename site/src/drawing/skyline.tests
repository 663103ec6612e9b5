import ../rules/characters { Counted }
import ../rules/standard { Standard }

test "a short film is marked in minutes and seconds" {
  marks = ticks(Span { start: 0, end: 80_000 })
  expect marks.map(tick => "{tick.label} at {tick.left}")
    == ["0:00 at 0", "0:30 at 37.5", "1:00 at 75"]
}

test "a film that starts at ten hours still fills the drawing" {
  times = Span { start: 36_006_000, end: 36_008_000 }
  cue = Verdict(0, Counted("sixteen letters."), times, times, Standard { speed: 17, gap: 80 })
  reel = reel_of([cue])
  expect bar(cue, reel) == Bar { left: 75.0, width: 25.0, height: 25.0 }
  expect ticks(reel).map(tick => tick.label) == ["10:00:00", "10:00:05"]
}
