import ./cue { Cue }
import ./span { Span, Time }

pub fn cue_of(start: Time, end: Time, characters: Size = 0) -> Cue {
  Cue { span: Span { start, end }, words: "x".repeat(characters) }
}

pub fn times(spans: [Span]) -> List<(Int, Int)> {
  spans.map(span => (Int(span.start), Int(span.end)))
}

type Tenths = Int where 0 <= it <= 8

// A generated cue, and the silence before it. The numbers are small so that cues often compete.
pub data Beat { silence: Tenths, length: Tenths, lack: Tenths, shot: Tenths? }

pub fn cues_of(beats: [Beat]) -> List<Cue> {
  var cues = List<Cue>()
  for beat in beats {
    start = (cues.last()?.span.end else 0) + beat.silence * 100
    cues.push(cue_of(start, start + (beat.length + 1) * 100, beat.length + beat.lack))
  }

  cues
}

pub fn shots_of(beats: [Beat]) -> List<Time> {
  var shots = List<Time>()
  for at, cue in cues_of(beats) {
    if beats[at].shot is some(delay) { shots.push(cue.span.end + delay * 100) }
  }

  shots.sorted()
}
