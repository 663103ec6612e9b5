import json { Json }
import ./span { Span, Time }

pub data Cue {
  span: Span,
  words: Text,
  position: Text = "",  // What followed the times in the SRT file, only kept to be written back.
  stretched_from: Time? = none,  // The in time that she gave it, if a stretch has since moved that.
}

pub Cue is Json

// The in time that she pasted or last set by hand.
pub fn Cue.given_start(self) -> Time { @stretched_from else @span.start }

pub fn Cue.stretched_to(self, span: Span) -> Cue {
  has_moved = span.start != @span.start
  Cue { ..self, span, stretched_from: if has_moved { @given_start() } else { @stretched_from } }
}

pub spec fn are_in_film_order(cues: [Cue]) -> Bool {
  every at in 1..cues.size { cues[at - 1].span.start <= cues[at].span.start }
}

// No cue is outlasted by an earlier one.
pub spec fn end_in_order(cues: [Cue]) -> Bool {
  every later in 0..cues.size {
    every earlier in 0..later { cues[earlier].span.end <= cues[later].span.end }
  }
}
