import random
import ./helpers { Beat, Spacing, cue_of, cues_of, shots_of, times }
import ./reading

// At this speed, a character takes 100 ms.
const plain = Standard { speed: 10, gap: 0 }

test "a cue lingers if it can, and starts early only for the rest" {
  cues = [cue_of(1000, 2000, 15)]
  expect times(offers(cues, [], plain)) == [(1000, 2500)]
  expect times(offers(cues, [2200], plain)) == [(700, 2200)]
}

test "a silence that could cure either of two cues cures only one" {
  cues = [cue_of(0, 1000, 14), cue_of(1500, 2500, 14)]
  expect times(offers(cues, [2500], plain)) == [(0, 1400), (1400, 2500)]
}

test "a cue starts early to leave the silence after it to a neighbor that has no other" {
  cues = [cue_of(1000, 2000, 14), cue_of(2500, 3500, each(15, 40))]
  expect times(offers(cues, [3500], plain)) == [(600, 2000), (2000, 3500)]
}

test "a cue that time can't cure gets what a curable one leaves, in whole characters" {
  cues = [cue_of(0, 1000, 40), cue_of(1500, 2500, 13)]
  expect times(offers(cues, [2500], Standard { speed: 10, gap: 80 })) == [(0, 1100), (1200, 2500)]
}

test "no film is too empty or too late" {
  expect offers([], [5], plain).is_empty()
  late = [cue_of(span.last_time - 500, span.last_time - 100, 10)]
  expect times(offers(late, [], plain)) == [(span.last_time - 1000, span.last_time)]
}

// Tries every way to stretch the cues from `at` on, in steps of 100 ms, and returns how many can
// read in time. It shares nothing with the code that it checks.
fn most_readable(
  cues: [Cue],
  shots: [Time],
  gap: Int,
  at: Int,
  last_end: Int,
  has_grown: Bool,
) -> Int {
  cue = cues.get(at) else return 0
  (start, end) = (cue.span.start, cue.span.end)
  if has_grown and last_end + gap > start { return -cues.size }

  lack = cue.words.size * 100 - (end - start)
  var best = most_readable(cues, shots, gap, at + 1, end, false)
  if lack <= 0 { return best + 1 }

  for early in 0..=lack by 100 {
    (from, to) = (start - early, end + lack - early)
    if early > 0 and from < last_end + gap { continue }
    if shots.any(shot => from < shot <= start or end <= shot < to) { continue }
    best = max(best, 1 + most_readable(cues, shots, gap, at + 1, to, to > end))
  }

  best
}

test "no other way of sharing would cure more cues" (beats: List<Beat>) {
  few = beats[..min(beats.size, 6)]
  (cues, shots, gap) = (cues_of(few, :apart), shots_of(few, :apart), each(0, 100))
  spans = offers(cues, shots, Standard { speed: 10, gap })

  var readable = 0
  for at, cue in cues {
    if spans[at].length() >= cue.words.size * 100 { readable += 1 }
    expect spans[at].length() <= max(cue.span.length(), cue.words.size * 100)
  }

  expect readable == most_readable(cues, shots, gap, 0, -gap, false)
}

// Whether a cue may take the 100 ms that begin at `tick`, while the others are at `spans`. This
// and the search below go by README.md, and share nothing with the code that they check.
fn may_borrow(tick: Int, at: Int, spans: [(Int, Int)], shots: [Time], gap: Int) -> Bool {
  (start, end) = spans[at]
  if tick < start {
    return tick >= 0
      and not shots.any(shot => tick < shot <= start)
      and spans[..at].all(earlier => earlier.1 + gap <= tick)
  }

  not shots.any(shot => end <= shot < tick + 100)
    and spans[..at].all(earlier => earlier.1 <= end)
    and spans[at + 1..].all(later => later.1 <= end or tick + 100 + gap <= later.0)
}

// As `most_readable`, but it looks at all the other cues, since any of them may overlap this one.
fn most_readable_among(spans: [(Int, Int)], cues: [Cue], shots: [Time], gap: Int, at: Int) -> Int {
  (start, end) = spans.get(at) else return 0
  lack = cues[at].words.size * 100 - (end - start)
  var best = most_readable_among(spans, cues, shots, gap, at + 1)
  if lack <= 0 { return best + 1 }

  for early in 0..=lack by 100 {
    (from, to) = (start - early, end + lack - early)
    if from < start and not may_borrow(from, at, spans, shots, gap) { continue }
    if to > end and not may_borrow(to - 100, at, spans, shots, gap) { continue }
    tried = spans[..at] + [(from, to)] + spans[at + 1..]
    best = max(best, 1 + most_readable_among(tried, cues, shots, gap, at + 1))
  }

  best
}

fn expect_generous(cues: [Cue], shots: [Time], gap: Time) {
  proved require are_in_film_order(cues) and are_sorted(shots)

  offered = times(offers(cues, shots, Standard { speed: 10, gap }))
  var readable = 0
  for at, (start, end) in offered {
    need = cues[at].words.size * 100
    expect end - start <= max(cues[at].span.length(), need)
    if end - start >= need {
      readable += 1
    } else {
      // No character has to go while there's silence beside its cue that nobody was offered.
      expect not may_borrow(start - 100, at, offered, shots, gap)
      expect not may_borrow(end, at, offered, shots, gap)
    }
  }

  expect readable == most_readable_among(times(cues.map(cue => cue.span)), cues, shots, gap, 0)
}

test "with overlaps too, the most cues are cured and the rest get all that's left" (
  beats: List<Beat>,
) {
  (few, spacing) = (beats[..min(beats.size, 6)], each(Spacing.apart, :overlapping, :together))
  expect_generous(cues_of(few, spacing), shots_of(few, spacing), each(0, 100))
}

test "the shares are generous in every way that three short cues can overlap" {
  var choices = List<Cue>()
  for start in [1, 2, 4, 6] {
    for length in [1, 2, 4] {
      for lack in [1, 3] {
        choices.push(cue_of(start * 100, (start + length) * 100, length + lack))
      }
    }
  }

  (shot, gap) = (each(300, 900), each(0, 100))
  for first in choices {
    for second in choices.filter(cue => cue.span.start >= first.span.start) {
      for third in choices.filter(cue => cue.span.start >= second.span.start) {
        expect_generous([first, second, third], [shot], gap)
      }
    }
  }
}

// Sharings are ranked by how many cues they cure, then by how early those come, then by how long
// each cue is in turn, and last by how late each starts.
fn rank(spans: [(Int, Int)], cues: [Cue]) -> List<Int> {
  lengths = spans.map(span => span.1 - span.0)
  cures =
    List.filled_by(cues.size, at => if lengths[at] >= cues[at].words.size * 100 { 1 } else { 0 })
  [cures.sum()] + cures + lengths + spans.map(span => span.0)
}

// Tries every way for the cues from `at` on to borrow any part of what they lack.
fn best_sharing(
  spans: [(Int, Int)],
  cues: [Cue],
  shots: [Time],
  gap: Int,
  at: Int,
) -> List<(Int, Int)> {
  (start, end) = spans.get(at) else return spans
  var best = best_sharing(spans, cues, shots, gap, at + 1)
  for borrowed in 100..=cues[at].words.size * 100 - (end - start) by 100 {
    for early in 0..=borrowed by 100 {
      (from, to) = (start - early, end + borrowed - early)
      if from < start and not may_borrow(from, at, spans, shots, gap) { continue }
      if to > end and not may_borrow(to - 100, at, spans, shots, gap) { continue }
      tried = best_sharing(spans[..at] + [(from, to)] + spans[at + 1..], cues, shots, gap, at + 1)
      if rank(tried, cues) > rank(best, cues) { best = tried }
    }
  }

  best
}

test "the shares are the best of all: the most cures, the earliest first, and then the rest in order" {
  set_time_limit(120s)
  (spacing, gap) = (each(Spacing.apart, :overlapping, :together), each(0, 100))
  var dice = random.new(1)
  for _ in 0..1000 {
    beats = List.filled_by(5, _ => Beat {
      silence: dice.below(5),
      length: dice.below(9),
      lack: dice.below(6),
      shot: if dice.below(4) == 0 { dice.below(3) } else { none },
    })

    (cues, shots) = (cues_of(beats, spacing), shots_of(beats, spacing))
    expect times(offers(cues, shots, Standard { speed: 10, gap }))
      == best_sharing(times(cues.map(cue => cue.span)), cues, shots, gap, 0)
  }
}

test "two cues that overlap borrow on their outer sides" {
  cues = [cue_of(1000, 2000, 14), cue_of(1800, 2800, 13)]
  expect times(offers(cues, [], plain)) == [(600, 2000), (1800, 3100)]
  twins = [cue_of(1000, 2000, 14), cue_of(1000, 2000, 13)]
  expect times(offers(twins, [], plain)) == [(600, 2000), (1000, 2300)]
}

test "a cue with another inside it shares the silence after it with the next" {
  cues = [cue_of(1000, 4000, 50), cue_of(2000, 3000, 15), cue_of(4500, 5500, 20)]
  expect times(offers(cues, [6300], plain)) == [(0, 4300), (2000, 3000), (4300, 6300)]
  expect times(offers(cues, [5500], plain)) == [(0, 4500), (2000, 3000), (4500, 5500)]
}

test "time under a long cue isn't silence for the short ones inside it" {
  cues = [
    cue_of(1000, 9000), cue_of(2000, 3000, 20), cue_of(5000, 6000, 20), cue_of(9500, 9900, 20),
  ]
  expect times(offers(cues, [9900], plain))
    == [(1000, 9000), (2000, 3000), (5000, 6000), (9000, 9900)]
}

fn cuts(cues: [Cue], shots: [Time]) -> List<Int> {
  proved require are_in_film_order(cues) and are_sorted(shots)

  spans = offers(cues, shots, Standard { speed: 11, gap: 80 })
  List.filled_by(cues.size, at => reading.excess(cues[at].words.size, spans[at].length(), 11))
}

test "the cut that's asked for is enough, and a smaller one is only enough at another cue's cost" (
  beats: List<Beat>,
) {
  spacing = each(Spacing.apart, :overlapping, :together)
  (cues, shots) = (cues_of(beats, spacing), shots_of(beats, spacing))
  before = cuts(cues, shots)
  for at, cut in before[..min(before.size, 8)] {
    if cut == 0 { continue }
    var shorter = copy cues
    shorter[at].words.truncate(cues[at].words.size - cut + 1)
    almost = cuts(shorter, shots)
    expect almost[at] > 0 or any other in 0..cues.size { almost[other] > before[other] }

    shorter[at].words.truncate(cues[at].words.size - cut)
    after = cuts(shorter, shots)
    expect after[at] == 0 and every other in 0..cues.size { after[other] <= before[other] }
  }
}

test "a shot change on the edge of one cue doesn't stop another that starts after it" {
  cues = [cue_of(1000, 2000, 14), cue_of(1990, 2000, 3)]
  expect times(offers(cues, [1985], plain)) == [(600, 2000), (1990, 2290)]
}
