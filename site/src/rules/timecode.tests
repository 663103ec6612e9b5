test "a time reads back as it was written" (time: Time) { expect parse(write(time)) == time }

test "a time can be written short" {
  expect write(3_723_004) == "01:02:03,004"
  expect parse(each("00:01:02,500", " 1:02.5 ", "62.5", "62.500999")) == 62_500
  expect parse("7") == 7000
}

test "anything else isn't a time" {
  expect parse(each("", "soon", "-1", "1:60", "1.", "1.2.3", "1::2", "100:00:00")) is none
  expect parse("99999999999999999999") is none

  // Frames mean nothing without a frame rate.
  expect parse("00:01:02:12") is none
}

test "lengths are rounded, but never to nothing" {
  expect [0, 4, 994, 995, 12_340].map(seconds) == ["0.00", "0.004", "0.99", "1.00", "12.34"]
}
