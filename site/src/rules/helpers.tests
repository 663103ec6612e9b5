import ./cue { Cue }
import ./span { Span, Time }

pub fn cue_of(start: Time, end: Time, characters: Size = 0) -> Cue {
  Cue { span: Span { start, end }, words: "x".repeat(characters) }
}

pub fn times(spans: [Span]) -> List<(Int, Int)> {
  spans.map(span => (Int(span.start), Int(span.end)))
}
