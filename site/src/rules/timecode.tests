test "a time reads back as it was written" (time: Time) { expect parse(write(time)) == time }

test "a time can be written short" {
  expect write(3_723_004) == "01:02:03,004"
  expect parse(each("00:01:02,500", " 1:02.5 ", "62.5", "62.500499")) == 62_500
  expect parse("7") == 7000
}

test "a finer time is read to the nearest millisecond, halves up" (time: Time, finer: u16) {
  digits = each("", "4999", "5", "500", "{finer}", "0{finer}")
  is_nearer_next = "0.{digits}0".to_float() is some(part) and part >= 0.5
  expect parse(write(time) + digits) == Time.of(time + Int(is_nearer_next))
}

test "rounding carries into the seconds, and not past the last time" {
  expect parse("59.9995") == 60_000 and parse("99:59:59,9995") is none
}

test "any frame that's written in seconds, to six decimals, is read as that frame" (
  frame: u16,
  rate: Rate,
) {
  written = (F64(frame) * F64(rate.period) / F64(rate.frames) / 1000.0).to_fixed(6)
  expect read(written, rate) == rate.time_of(frame)
}

test "anything else isn't a time" {
  expect parse(each("", "soon", "-1", "1:60", "1.", "1.2.3", "1::2", "100:00:00")) is none
  expect parse("99999999999999999999") is none

  // Frames mean nothing without a frame rate.
  expect parse("00:01:02:12") is none
}

test "lengths are rounded, but never to nothing" {
  expect [0, 4, 994, 995, 12_340].map(seconds) == ["0.00", "0.004", "0.99", "1.00", "12.34"]
}

test "non-drop timecode counts whole frames to its second" {
  expect [Rate.fps_25, :fps_23_976, :fps_29_97].map(rate => read(" 00:00:02:12 ", rate))
    == [2480, 2503, 2402]
  expect read("01:00:00:00", :fps_23_976) == 3_603_600
  expect read("00:00:00:23", :fps_24) == 958 and read("00:00:00:29", :fps_30) == 967
}

test "a time in milliseconds is read as it is, at any rate" (time: Time, rate: Rate) {
  expect read(write(time), rate) == time
}

test "timecode that can't be used is refused, with the reason" {
  (text, rate) =
    each(("00:00:02:25", Rate.fps_25), ("0:0:2:24", :fps_23_976), ("0:0:2:30", :fps_30))
  expect read(text, rate) fails Refusal.frame_too_high
  expect read(
    each("00:00:02;12", "00;00;02;12"),
    each(Rate.fps_29_97, :off),
  ) fails Refusal.drop_frame
  expect read("00:00:02:12", :off) fails Refusal.no_rate
}

test "anything else isn't timecode, nor is a frame after the last time" {
  text =
    each("2;12", "0:0:2:", "0:0:2:1.5", "0:0:60:0", "0:0:0:2:12", "99:59:00:00", "99999999:0:0:0")
  expect read(text, :fps_23_976) fails Refusal.unreadable
}
