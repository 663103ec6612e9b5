import json { Json }
import ./span { Span }

// `position` is whatever followed the times in the SRT file, which is only kept to be written back.
pub data Cue { span: Span, words: Text, position: Text = "" }
pub Cue is Json

pub spec fn are_in_film_order(cues: [Cue]) -> Bool {
  every at in 1..cues.size { cues[at - 1].span.start <= cues[at].span.start }
}

// No cue is outlasted by an earlier one.
pub spec fn end_in_order(cues: [Cue]) -> Bool {
  every later in 0..cues.size {
    every earlier in 0..later { cues[earlier].span.end <= cues[later].span.end }
  }
}
