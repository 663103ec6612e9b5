import random
import ./cue { Cue }
import ./film { Film }
import ./frames { Rate }
import ./span { Span, Time }
import ./standard { Standard }

pub fn cue_of(start: Time, end: Time, characters: Size = 0) -> Cue {
  Cue { span: Span { start, end }, words: "x".repeat(characters) }
}

pub fn times(spans: [Span]) -> List<(Int, Int)> {
  spans.map(span => (Int(span.start), Int(span.end)))
}

type Tenths = Int where 0 <= it <= 8

// A generated cue, and the silence before it. The numbers are small so that cues often compete.
pub data Beat { silence: Tenths, length: Tenths, lack: Tenths, shot: Tenths? }

// Cues may follow one another, or each may start before the last one ends, or even with it. Or
// they may come in runs that end together.
pub type Spacing = apart | overlapping | together

pub fn cues_of(beats: [Beat], spacing: Spacing) -> List<Cue> {
  var cues = List<Cue>()
  for beat in beats {
    if spacing == :together and beat.length % 2 == 0 and cues.last()?.span is some(last) {
      tenths = max(1, last.length() / 100 - beat.length / 2)
      cues.push(cue_of(last.end - tenths * 100, last.end, tenths - 1 + beat.lack))
      continue
    }

    start = match spacing {
      :apart | :together => (cues.last()?.span.end else 0) + beat.silence * 100
      :overlapping => (cues.last()?.span.start else 0) + beat.silence * 200
    }

    cues.push(cue_of(start, start + (beat.length + 1) * 100, beat.length + beat.lack))
  }

  cues
}

pub fn shots_of(beats: [Beat], spacing: Spacing) -> List<Time> {
  var shots = List<Time>()
  for at, cue in cues_of(beats, spacing) {
    if beats[at].shot is some(delay) { shots.push(cue.span.end + delay * 100) }
  }

  shots.sorted()
}

// Returns cues a few frames long and a few apart, at any millisecond. Some overlap or end together,
// and some have a shot change near an edge.
pub fn draw_film(edit dice: random.Rng, size: Int) -> Film {
  var cues = List<Cue>(), shots = List<Time>(), end = 100
  for _ in 0..size {
    var start = max(0, end - 40 + dice.below(260))
    if dice.below(6) == 0 {
      start = max(0, end - 1 - dice.below(150))
    } else {
      end = start + 1 + dice.below(200)
    }

    stretched_from: Time? = if dice.below(4) == 0 { start + dice.below(100) } else { none }
    cues.push(Cue { ..cue_of(start, end, (end - start) / 50 + dice.below(5)), stretched_from })
    if dice.below(4) == 0 { shots.push(end + dice.below(150)) }
    if dice.below(8) == 0 {
      shots.push([start, end - 25][dice.below(2)] + dice.below(26))
    }
  }

  Film("", cues, shots)
}

pub fn draw_standard(edit dice: random.Rng, rate: Rate) -> Standard {
  Standard {
    speed: 17 + dice.below(14),
    gap: 30,
    rate,
    gap_frames: u8(dice.below(4)),
    most_early: if dice.below(2) == 0 { dice.below(120) } else { none },
    least: if dice.below(2) == 0 { dice.below(300) } else { 0 },
  }
}

// Pieces from which to generate words that are hard to tidy, or to tell from times.
pub table Awkward | text: Str {
  line_break      | "\n"
  carriage_return | "\r"
  space           | " "
  tab             | "\t"
  no_break_space  | "\u{a0}"
  number          | "7"
  times           | "00:00:05,000 --> 00:00:06,000"
  short_times     | "10:30 --> 11:45"
  mistyped_times  | "00:00:05,000 -> 00:00:06,000"
  bare_arrow      | "-->"
  typed_arrow     | "→"
  word            | "tide"
}
