// How a stretch lands on frames. A cue's in or out time stays as it is, even between frames, or
// moves outward to a frame. In each function, `own` is the span that the cue has now.
import ./frames { Rate, is_on_frame }
import ./span { Span, Time, last_time }

pub spec fn can_start_at(time: Int, own: Span, rate: Rate) -> Bool {
  time == own.start or (time < own.start and is_on_frame(time, rate))
}

pub spec fn can_end_at(time: Int, own: Span, rate: Rate) -> Bool {
  time == own.end or (time > own.end and is_on_frame(time, rate))
}

pub spec fn lands_on_frames(span: Span, own: Span, rate: Rate) -> Bool {
  can_start_at(span.start, own, rate) and can_end_at(span.end, own, rate)
}

// Returns the longest span that the cue could have between two times, or on a side where it's
// already past them, its own edge.
pub fn widest(own: Span, from: Int, until: Int, rate: Rate) -> Span {
  require from >= 0 and until <= last_time
  claim lands_on_frames(result, own, rate)
  claim result.start >= min(from, own.start) and result.end <= max(until, own.end)
  claim every other: Time {
    if can_start_at(other, own, rate) and other >= min(from, own.start) { result.start <= other }
  }

  claim every other: Time {
    if can_end_at(other, own, rate) and other <= max(until, own.end) { other <= result.end }
  }

  Span {
    start: if from < own.start { min(own.start, rate.frame_at_or_after(from)) } else { own.start },
    end: if until > own.end { max(own.end, rate.frame_at_or_before(until)) } else { own.end },
  }
}

// Returns the latest start that has the cue on screen by a time.
pub fn start_by(time: Int, own: Span, rate: Rate) -> Time {
  require time >= 0
  claim can_start_at(result, own, rate) and result <= time
  claim every other: Time {
    if can_start_at(other, own, rate) and other <= time { other <= result }
  }

  if time < own.start { rate.frame_at_or_before(time) } else { own.start }
}

// Returns the earliest end that keeps the cue on screen until a time.
pub fn end_from(time: Int, own: Span, rate: Rate) -> Int {
  require time <= last_time
  claim can_end_at(result, own, rate) and result >= time
  claim every other: Time {
    if can_end_at(other, own, rate) and other >= time { result <= other }
  }

  if time > own.end { rate.frame_at_or_after(time) } else { own.end }
}
