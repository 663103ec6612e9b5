import ./span { Span }

// `position` is whatever followed the times in the SRT file, which is only kept to be written back.
pub data Cue { span: Span, words: Text, position: Text = "" }

pub spec fn are_in_film_order(cues: [Cue]) -> Bool {
  every later in 0..cues.size {
    every earlier in 0..later { cues[earlier].span.start <= cues[later].span.start }
  }
}
