// How long words take to read, and what to do about a cue that isn't up for that long.
import ./span { Span, Time }

// Characters a second. The range runs from Japanese subtitles to the fastest English ones.
pub const slowest = 4
pub const fastest = 30
pub type Speed = Int where slowest <= it <= fastest

pub table Remedy | label: Str {
  stretch        | "Stretch"
  rewrite        | "Rewrite"
  retime         | "Retime"
  leave          | "Leave"
}

pub spec fn fits(characters: Int, time: Int, speed: Speed) -> Bool {
  characters * 1000 <= time * speed
}

// How many characters can be read in the time.
pub spec fn room_for(time: Int, speed: Speed) -> Int { time * speed / 1000 }

// Returns the shortest time in which the characters can be read.
pub fn time_to_read(characters: Size, speed: Speed) -> Int {
  claim result * speed >= characters * 1000
  claim (result - 1) * speed < characters * 1000
  claim every time: Int { fits(characters, time, speed) == (time >= result) }

  (characters * 1000).ceil_div(speed)
}

// Returns the fewest characters that must go for the rest to be read in the time.
pub fn excess(characters: Size, time: Time, speed: Speed) -> Int {
  claim 0 <= result <= characters
  claim (characters - result) * 1000 <= time * speed
  claim result == 0 or (characters - result + 1) * 1000 > time * speed

  max(0, characters - time * speed / 1000)
}

// Returns a cue's speed in tenths of a character a second. It's rounded up, so that a cue that is
// too fast never seems to be right at the limit.
pub fn tenths_a_second(characters: Size, span: Span) -> Int {
  claim result * span.length() >= characters * 10_000
  claim (result - 1) * span.length() < characters * 10_000

  (characters * 10_000).ceil_div(span.length())
}

// `span` is when the cue is on screen now, and `offer` is that with the silence that it may borrow.
// `least` is the least time on screen, which no cut makes up for.
pub fn remedy(characters: Size, span: Span, offer: Span, speed: Speed, least: Time = 0) -> Remedy {
  spec now = span.end - span.start
  spec offered = offer.end - offer.start
  spec fits_now = characters * 1000 <= now * speed and now >= least
  spec fits_offer = characters * 1000 <= offered * speed and offered >= least
  claim (result == :leave) == fits_now
  claim (result == :stretch) == (fits_offer and not fits_now)
  claim (result == :retime) == (offered < least and not fits_now)

  needed = max(least, time_to_read(characters, speed))
  if needed <= span.length() {
    :leave
  } else if needed <= offer.length() {
    :stretch
  } else if least <= offer.length() {
    :rewrite
  } else {
    :retime
  }
}
