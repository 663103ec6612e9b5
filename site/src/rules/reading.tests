const two_seconds = Span { start: 1000, end: 3000 }
const three_seconds = Span { start: 1000, end: 4000 }

test "a cue exactly at the reading speed is left alone" {
  expect remedy(34, two_seconds, three_seconds, 17) == :leave
  expect remedy(35, two_seconds, three_seconds, 17) == :stretch
  expect remedy(51, two_seconds, three_seconds, 17) == :stretch
  expect remedy(52, two_seconds, three_seconds, 17) == :rewrite
}

test "rounding always favors the reader" {
  expect time_to_read(35, 17) == 2059
  expect excess(35, 2058, 17) == 1
  expect tenths_a_second(34, two_seconds) == 170
  expect tenths_a_second(34, Span { start: 0, end: 1999 }) == 171
}
