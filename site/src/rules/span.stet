// Times in a film. Every time and length is a whole number of milliseconds.
import fields { Fields }
import json { Json }

// This is 99:59:59,999, the last time that an SRT file can hold.
pub const last_time = 359_999_999

pub type Time = Int where 0 <= it <= last_time

// A span includes its start and not its end, so two that only touch don't overlap.
pub data Span { start: Time, end: Time } where start < end
pub Span is Json
pub Span is Fields

pub fn Span.length(self) -> Time { @end - @start }

pub fn Span.covers(self, other: Span) -> Bool { @start <= other.start and other.end <= @end }

// Returns how long both spans are on screen together.
pub fn Span.overlap(self, other: Span) -> Int {
  max(0, min(@end, other.end) - max(@start, other.start))
}
