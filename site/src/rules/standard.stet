// The subtitler's settings, and how much time on screen they ask of a cue.
import json { Json }
import ./cue { Cue }
import ./frames { Rate }
import ./reading { Speed, fits, room_for }
import ./span { Time }

pub const most_gap_frames = 3
pub type GapFrames = u8 where it <= most_gap_frames

// What the subtitler asks of every cue.
pub data Standard {
  speed: Speed,
  gap: Time,
  rate: Rate = :off,
  gap_frames: GapFrames = 2,  // With a rate, this takes the place of `gap`.
  most_early: Time? = none,   // How long before the in time that she gave it a cue may start.
  least: Time = 0,            // The least time on screen.
}

pub Standard is Json

// The silence that a stretch leaves between two cues.
pub fn Standard.gap_in_use(self) -> Time {
  claim if @rate == :off {
    result == @gap
  } else {
    result * @rate.frames <= @gap_frames * @rate.period < (result + 1) * @rate.frames
  }

  if @rate == :off { @gap } else { @rate.length_of(@gap_frames) }
}

pub fn Standard.time_needed(self, characters: Size) -> Int {
  claim every time: Int { is_enough(characters, time, self) == (time >= result) }

  max(@least, reading.time_to_read(characters, @speed))
}

// A cue with this much time on screen isn't too fast or too brief.
pub spec fn is_enough(characters: Int, time: Int, standard: Standard) -> Bool {
  fits(characters, time, standard.speed) and time >= standard.least
}

// `after` is at least the least time on screen, and either `before` isn't, or it has room for
// another character.
pub spec fn is_of_more_use(after: Int, before: Int, standard: Standard) -> Bool {
  opaque

  after >= standard.least
    and (before < standard.least
      or room_for(after, standard.speed) > room_for(before, standard.speed))
}

// A cue is better off with the time `after` than with `before`.
pub spec fn is_gain(characters: Int, before: Int, after: Int, standard: Standard) -> Bool {
  not is_enough(characters, before, standard)
    and (is_enough(characters, after, standard) or is_of_more_use(after, before, standard))
}

pub fn Standard.earliest_start(self, cue: Cue) -> Time {
  if @most_early is some(early) { max(0, cue.given_start() - early) } else { 0 }
}
