import ../rules/cue { Cue }
import ../rules/film { Film }
import ../rules/helpers { Beat, Spacing, cue_of, cues_of, shots_of }
import ../rules/standard { Standard }

fn strip_of(at: Int, cues: [Cue], shots: [Time]) -> Strip {
  film = Film("", cues, shots)
  verdicts = verdict.judge(film, Standard { speed: 10, gap: 0 })
  lay_out(verdicts[at], verdicts, film.shots)
}

fn labels(marks: [Mark]) -> List<Text> { marks.map(mark => mark.label?.text else "") }

test "a chart is drawn to scale, at 50 units a second from 6 s to 14 s" {
  cues = [cue_of(5000, 8000), cue_of(9000, 11_000, 40), cue_of(12_000, 13_000, 14)]
  strip = strip_of(1, cues, [1000, 8600, 10_000, 13_000])
  expect strip.cue.extent == Extent { left: 150.0, right: 250.0 }
  expect strip.offer == Extent { left: 130.0, right: 280.0 }
  expect strip.need.extent == Extent { left: 130.0, right: 330.0 }
  expect strip.shortfall == Extent { left: 280.0, right: 330.0 }
  expect strip.others.map(bar => (bar.extent.left, bar.extent.right))
    == [(0.0, 100.0), (300.0, 350.0)]
  expect strip.others_offers == [Extent { left: 280.0, right: 350.0 }]
  expect strip.silences.map(gap => (gap.extent.left, gap.extent.right))
    == [(100.0, 150.0), (250.0, 300.0)]
  expect strip.shots.map(shot => shot.x) == [130.0, 200.0, 350.0]
  expect strip.shots.map(shot => shot.label?.text else "") == ["shot −0.40", "", "shot +2.00"]
  expect labels([strip.cue, strip.need]) == ["2.00 s", "needs 4.00 s, 1.00 short"]
  expect labels(strip.others) == ["1", "3"]
  expect strip.second_ticks == List.filled_by(9, tick => F64(tick) * 50.0)
}

test "an overlap, and the ends of the film, are named" {
  cues = [cue_of(500, 2000), cue_of(1700, 3000)]
  expect labels(strip_of(0, cues, []).silences) == ["0.50", "overlap 0.30"]
  expect labels(strip_of(1, cues, []).silences) == ["overlap 0.30", "no more cues"]
}

test "any cue fits in its chart, with all the time that it needs" (span: Span, characters: u8) {
  strip = strip_of(0, [cue_of(span.start, span.end, characters)], [])
  expect 0.0 < strip.offer.left and strip.offer.right < width and strip.need.extent.right < width
}

test "time under a long cue isn't measured as silence" {
  cues = [cue_of(1000, 30_000), cue_of(5000, 6000), cue_of(40_000, 41_000)]
  expect labels(strip_of(0, cues, []).silences) == ["1.00", "10.00"]
  expect labels(strip_of(1, cues, []).silences) == ["overlap 1.00", "0.00"]
  expect labels(strip_of(2, cues, []).silences) == ["10.00", "no more cues"]
}

test "a cue under a long one still names its overlap with the next" {
  cues = [cue_of(1000, 30_000), cue_of(5000, 6000), cue_of(5700, 7000)]
  expect labels(strip_of(1, cues, []).silences) == ["overlap 1.00", "overlap 0.30"]
}

// Walks from the moment `from`, 100 ms at a time, until a cue is on screen or the film begins.
// Returns none if it passes the last cue.
fn quiet_time(cues: [Cue], from: Int, step: Int) -> Int? {
  var moment = from
  while moment >= 0 and not cues.any(cue => cue.span.start <= moment < cue.span.end) {
    if cues.all(cue => cue.span.end <= moment) { return none }
    moment += step
  }

  (moment - from).abs()
}

test "a chart's silences are the time beside its cue when nothing is on screen" (
  beats: List<Beat>,
) {
  (few, spacing) = (beats[..min(beats.size, 6)], each(Spacing.apart, :overlapping, :together))
  cues = cues_of(few, spacing)
  for at, cue in cues {
    strip = strip_of(at, cues, shots_of(few, spacing))
    said = labels(strip.silences)
    lingers = strip.offer.right > strip.cue.extent.right
    quiet = [quiet_time(cues, cue.span.start - 100, -100), quiet_time(cues, cue.span.end, 100)]
    are_overlapped = [
      cues[..at].any(earlier => earlier.span.end > cue.span.start),
      not lingers
        and cues[at + 1..].any(later => later.span.start < cue.span.end <= later.span.end),
    ]

    // Whatever a cue borrows is drawn within a silence.
    if strip.offer.left < strip.cue.extent.left {
      expect strip.silences[0].extent.left <= strip.offer.left
    }

    if lingers { expect strip.offer.right <= strip.silences[1].extent.right }

    for side in 0..2 {
      expect said[side].starts_with("overlap") == are_overlapped[side]
      if are_overlapped[side] { continue }
      expect said[side] == (quiet[side].map(time => seconds(time)) else "no more cues")
    }
  }
}

test "the earliest start is drawn to scale, and only takes the label of a shot change that's close" {
  (shot, said) = each((8300, ""), (7000, "shot −2.00"))
  verdicts = verdict.judge(Film("", [cue_of(9000, 11_000)], [shot]), Standard { speed: 10, gap: 0 })
  strip = lay_out(verdicts[0], verdicts, [shot], earliest: 8500)
  expect strip.limit == Limit { x: 125.0, label: Label { x: 125.0, text: "earliest" } }
  expect strip.shots.map(mark => mark.label?.text else "") == [said]
}
