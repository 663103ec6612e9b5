import ./helpers { cue_of, times }

test "a room stops short of the cues on either side, and at the ends of time" {
  cues = [cue_of(1000, 2000), cue_of(3000, 4000), cue_of(4050, 5000)]
  expect times(rooms(cues, [], 80)) == [(0, 2920), (2080, 4000), (4050, last_time)]
}

test "a room stops at the nearest shot change, even one on the cue's own edge" {
  cues = [cue_of(1000, 2000)]
  expect times(rooms(cues, [100, 700, 1500, 2300, 2900], 80)) == [(700, 2300)]
  expect times(rooms(cues, [1000, 2000], 80)) == [(1000, 2000)]
}

test "a shot change is only on the far edge of a very short cue if it's inside it" {
  cues = [cue_of(1000, 1010)]
  expect times(rooms(cues, [1000], 80)) == [(1000, last_time)]
  expect times(rooms(cues, [1005], 80)) == [(1000, 1010)]
  expect times(rooms(cues, [1010], 80)) == [(0, 1010)]
}
