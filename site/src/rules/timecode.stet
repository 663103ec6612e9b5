// Times as people and SRT files write them.
import unicode
import ./frames { Frame, Rate }
import ./span { Time }

pub type Refusal = unreadable | drop_frame | no_rate | frame_too_high

pub fn write(time: Time) -> Text {
  (hours, minutes, seconds) = (time / 3_600_000, time / 60_000 % 60, time / 1000 % 60)
  "{hours.zero_pad(2)}:{minutes.zero_pad(2)}:{seconds.zero_pad(2)},{(time % 1000).zero_pad(3)}"
}

// Reads 00:01:02,500, or the shorter 1:02.5 or 62.5.
pub fn parse(text: Str) -> Time? {
  dotted = unicode.trim(text).replace(",", ".")
  (clock, fraction) = dotted.cut('.')
  Time.of((try whole_seconds(clock)) * 1000 + (try milliseconds(fraction else "0")))
}

// Reads what `parse` does, and non-drop timecode too, as in 00:01:02:12.
pub fn read(text: Str, rate: Rate) -> Time fails Refusal {
  if parse(text) is some(time) { return time }

  (second, frame) = second_and_frame(text.replace(";", ":")) else fail Refusal.unreadable
  if text.has(';') { fail Refusal.drop_frame }
  if rate == :off { fail Refusal.no_rate }
  if frame >= rate.frames { fail Refusal.frame_too_high }
  number = Frame.of(second * rate.frames + frame) else fail Refusal.unreadable
  Time.of(rate.time_of(number)) else fail Refusal.unreadable
}

fn second_and_frame(text: Str) -> (Int, Int)? {
  (clock, frame) = unicode.trim(text).cut_last(':')
  if clock.split(':').list().size != 3 { return none }
  (try whole_seconds(clock), try (try frame).parse_digits(10))
}

fn whole_seconds(clock: Str) -> Int? {
  var total = 0
  for place, part in clock.split(':').list() {
    number = try Time.of(try part.parse_digits(10))
    if place > 2 or (place > 0 and number >= 60) { return none }
    total = total * 60 + number
  }

  total
}

// Tools that detect shot changes write microseconds. They're rounded as frames are, halves up.
fn milliseconds(fraction: Str) -> Int? {
  if fraction.is_empty() or not fraction.bytes.all(byte => byte.is_digit()) { return none }
  tenths = try "{fraction}000".first_bytes(4).to_int()
  (tenths + 5) / 10
}

// Writes a length in seconds, to two decimals, or to three if it would otherwise look like nothing.
pub fn seconds(length: Int) -> Text {
  require length >= 0

  if 0 < length < 10 { return "0.00{length}" }
  hundredths = (length + 5) / 10
  "{hundredths / 100}.{(hundredths % 100).zero_pad(2)}"
}
