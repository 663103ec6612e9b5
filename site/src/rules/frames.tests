import ./span { Time }

test "a frame falls at the nearest millisecond, and a half goes up" {
  expect [0, 1, 2, 12, 60].map(frame => Rate.fps_23_976.time_of(frame)) == [0, 42, 83, 501, 2503]
  expect Rate.all.map(rate => rate.time_of(86_400))
    == [86_400, 3_603_600, 3_600_000, 3_456_000, 2_882_880, 2_880_000]
}

test "the length of some frames is rounded down" {
  expect Rate.all[1..].map(rate => rate.length_of(2)) == [83, 83, 80, 66, 66]
  expect Rate.fps_23_976.length_of(3) == 125 and Rate.fps_24.length_of(1) == 41
}

test "with the rate off, any time is on a frame" (time: Time) {
  expect Rate.off.frame_at_or_before(time) == time and Rate.off.frame_at_or_after(time) == time
}

test "every millisecond finds the frames on either side of it" {
  (rate, first) = (Rate.all[each(1..Rate.all.size)], each(0, 8_000_000))
  for frame in first..first + 100 {
    (here, next) = (rate.time_of(frame), rate.time_of(frame + 1))
    for time in here..next {
      expect rate.frame_at_or_before(time) == here and rate.frame_at_or_after(time + 1) == next
    }
  }

  expect rate.frame_at_or_after(0) == 0
}
