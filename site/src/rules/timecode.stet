// Times as people and SRT files write them.
import unicode
import ./span { Time }

pub fn write(time: Time) -> Text {
  (hours, minutes, seconds) = (time / 3_600_000, time / 60_000 % 60, time / 1000 % 60)
  "{hours.zero_pad(2)}:{minutes.zero_pad(2)}:{seconds.zero_pad(2)},{(time % 1000).zero_pad(3)}"
}

// Reads 00:01:02,500, or the shorter 1:02.5 or 62.5.
pub fn parse(text: Str) -> Time? {
  dotted = unicode.trim(text).replace(",", ".")
  (clock, fraction) = dotted.cut('.')
  Time.of((try whole_seconds(clock)) * 1000 + (try milliseconds(fraction else "0")))
}

fn whole_seconds(clock: Str) -> Int? {
  var total = 0
  for place, part in clock.split(':').list() {
    number = try Time.of(try part.parse_digits(10))
    if place > 2 or (place > 0 and number >= 60) { return none }
    total = total * 60 + number
  }

  total
}

// Tools that detect shot changes write microseconds, which are dropped.
fn milliseconds(fraction: Str) -> Int? {
  if fraction.is_empty() or not fraction.bytes.all(byte => byte.is_digit()) { return none }
  "{fraction}00".first_bytes(3).to_int()
}

// Writes a length in seconds, to two decimals, or to three if it would otherwise look like nothing.
pub fn seconds(length: Int) -> Text {
  require length >= 0

  if 0 < length < 10 { return "0.00{length}" }
  hundredths = (length + 5) / 10
  "{hundredths / 100}.{(hundredths % 100).zero_pad(2)}"
}
