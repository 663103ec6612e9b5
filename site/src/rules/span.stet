// Times in a film. Every time and length is a whole number of milliseconds.
import fields { Fields }
import json { Json }

// This is 99:59:59,999, the last time that an SRT file can hold.
pub const last_time = 359_999_999

pub type Time = Int where 0 <= it <= last_time

// A span includes its start and not its end, so two that only touch don't overlap.
pub data Span { start: Time, end: Time } where start < end
pub Span is Json
pub Span is Fields

// Both the rules and their claims use these three, so a slip in one would fool both. Each is
// therefore pinned to the moments that a span has.
pub spec fn has_moment(span: Span, moment: Int) -> Bool { span.start <= moment < span.end }

pub fn Span.length(self) -> Time {
  claim has_moment(self, @start + result - 1) and not has_moment(self, @start + result)

  @end - @start
}

pub fn Span.covers(self, other: Span) -> Bool {
  claim result == (has_moment(self, other.start) and has_moment(self, other.end - 1))

  @start <= other.start and other.end <= @end
}

// Returns how long both spans are on screen together.
pub fn Span.overlap(self, other: Span) -> Int {
  spec both_begun = max(@start, other.start)
  claim result >= 0
  claim every moment: Int {
    (has_moment(self, moment) and has_moment(other, moment))
      == (both_begun <= moment < both_begun + result)
  }

  max(0, min(@end, other.end) - max(@start, other.start))
}
