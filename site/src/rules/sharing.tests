import ./helpers { Beat, cue_of, cues_of, shots_of, times }

// At this speed, a character takes 100 ms.
const plain = Standard { speed: 10, gap: 0 }

test "a cue lingers if it can, and starts early only for the rest" {
  cues = [cue_of(1000, 2000, 15)]
  expect times(offers(cues, [], plain)) == [(1000, 2500)]
  expect times(offers(cues, [2200], plain)) == [(700, 2200)]
}

test "a silence that could cure either of two cues cures only one" {
  cues = [cue_of(0, 1000, 14), cue_of(1500, 2500, 14)]
  expect times(offers(cues, [2500], plain)) == [(0, 1400), (1400, 2500)]
}

test "a cue starts early to leave the silence after it to a neighbor that has no other" {
  cues = [cue_of(1000, 2000, 14), cue_of(2500, 3500, each(15, 40))]
  expect times(offers(cues, [3500], plain)) == [(600, 2000), (2000, 3500)]
}

test "a cue that time can't cure gets what a curable one leaves, in whole characters" {
  cues = [cue_of(0, 1000, 40), cue_of(1500, 2500, 13)]
  expect times(offers(cues, [2500], Standard { speed: 10, gap: 80 })) == [(0, 1100), (1200, 2500)]
}

test "no film is too empty or too late" {
  expect offers([], [5], plain).is_empty()
  late = [cue_of(span.last_time - 500, span.last_time - 100, 10)]
  expect times(offers(late, [], plain)) == [(span.last_time - 1000, span.last_time)]
}

// Tries every way to stretch the cues from `at` on, in steps of 100 ms, and returns how many can
// read in time. It shares nothing with the code that it checks.
fn most_readable(
  cues: [Cue],
  shots: [Time],
  gap: Int,
  at: Int,
  last_end: Int,
  has_grown: Bool,
) -> Int {
  cue = cues.get(at) else return 0
  (start, end) = (cue.span.start, cue.span.end)
  if has_grown and last_end + gap > start { return -cues.size }

  lack = cue.words.size * 100 - (end - start)
  var best = most_readable(cues, shots, gap, at + 1, end, false)
  if lack <= 0 { return best + 1 }

  for early in 0..=lack by 100 {
    (from, to) = (start - early, end + lack - early)
    if early > 0 and from < last_end + gap { continue }
    if shots.any(shot => from < shot <= start or end <= shot < to) { continue }
    best = max(best, 1 + most_readable(cues, shots, gap, at + 1, to, to > end))
  }

  best
}

test "no other way of sharing would cure more cues" (beats: List<Beat>) {
  few = beats[..min(beats.size, 6)]
  (cues, shots, gap) = (cues_of(few), shots_of(few), each(0, 100))
  spans = offers(cues, shots, Standard { speed: 10, gap })

  var readable = 0
  for at, cue in cues {
    if spans[at].length() >= cue.words.size * 100 { readable += 1 }
    expect spans[at].length() <= max(cue.span.length(), cue.words.size * 100)
  }

  expect readable == most_readable(cues, shots, gap, 0, -gap, false)
}

fn cuts(cues: [Cue], shots: [Time]) -> List<Int> {
  proved require are_in_film_order(cues) and are_sorted(shots)

  spans = offers(cues, shots, Standard { speed: 11, gap: 80 })
  List.filled_by(cues.size, at => reading.excess(cues[at].words.size, spans[at].length(), 11))
}

test "the cut that's asked for is enough, and a smaller one is only enough at another cue's cost" (
  beats: List<Beat>,
) {
  (cues, shots) = (cues_of(beats), shots_of(beats))
  before = cuts(cues, shots)
  for at, cut in before[..min(before.size, 8)] {
    if cut == 0 { continue }
    var shorter = copy cues
    shorter[at].words.truncate(cues[at].words.size - cut + 1)
    almost = cuts(shorter, shots)
    expect almost[at] > 0 or any other in 0..cues.size { almost[other] > before[other] }

    shorter[at].words.truncate(cues[at].words.size - cut)
    after = cuts(shorter, shots)
    expect after[at] == 0 and every other in 0..cues.size { after[other] <= before[other] }
  }
}
