// The times at which a film's frames fall.
import json { Json }
import ./span { Time, last_time }

// A rate shows `frames` frames in `period` milliseconds, and its timecode counts that many to a
// second. With the rate off, every millisecond is a frame.
pub table Rate | label: Str | frames: Int | period: Int {
  off          | "Off"      | 1000        | 1000
  fps_23_976   | "23.976"   | 24          | 1001
  fps_24       | "24"       | 24          | 1000
  fps_25       | "25"       | 25          | 1000
  fps_29_97    | "29.97"    | 30          | 1001
  fps_30       | "30"       | 30          | 1000
}

pub Rate is Json

// Frames are counted from 0, and there's at most one to a millisecond.
pub type Frame = Int where 0 <= it <= last_time

// The time is the frame's to the nearest millisecond, with halves rounded up.
spec fn falls_at(frame: Frame, time: Int, rate: Rate) -> Bool {
  -rate.frames < 2 * (time * rate.frames - frame * rate.period) <= rate.frames
}

pub spec fn is_on_frame(time: Int, rate: Rate) -> Bool {
  opaque

  any frame: Frame { falls_at(frame, time, rate) }
}

pub fn Rate.time_of(self, frame: Frame) -> Int {
  claim falls_at(frame, result, self) and is_on_frame(result, self)

  (2 * frame * @period + @frames) / (2 * @frames)
}

// Returns the length of some frames, rounded down to a millisecond.
pub fn Rate.length_of(self, count: u8) -> Time {
  claim result * @frames <= count * @period < (result + 1) * @frames

  Int(count) * @period / @frames
}

pub fn Rate.frame_at_or_after(self, time: Time) -> Int {
  claim time <= result and is_on_frame(result, self)
  claim every other: Time {
    if time <= other and is_on_frame(other, self) { result <= other }
  }

  if self == :off { return time }
  @time_of(((2 * time - 1) * @frames).ceil_div(2 * @period))
}

pub fn Rate.frame_at_or_before(self, time: Time) -> Time {
  claim result <= time and is_on_frame(result, self)
  claim every other: Time {
    if other <= time and is_on_frame(other, self) { other <= result }
  }

  if self == :off { return time }
  @time_of(((2 * time + 1) * @frames - 1) / (2 * @period))
}
