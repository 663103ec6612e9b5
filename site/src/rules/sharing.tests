// Worked examples of sharing, and the cuts that follow. searching.tests compares it with searches.
import ./helpers { Beat, Spacing, cue_of, cues_of, shots_of, times }
import ./reading

// At this speed, a character takes 100 ms.
const plain = Standard { speed: 10, gap: 0 }

test "a cue lingers if it can, and starts early only for the rest" {
  cues = [cue_of(1000, 2000, 15)]
  expect times(offers(cues, [], plain)) == [(1000, 2500)]
  expect times(offers(cues, [2200], plain)) == [(700, 2200)]
}

test "a silence that could cure either of two cues cures only one" {
  cues = [cue_of(0, 1000, 14), cue_of(1500, 2500, 14)]
  expect times(offers(cues, [2500], plain)) == [(0, 1400), (1400, 2500)]
}

test "a cue starts early to leave the silence after it to a neighbor that has no other" {
  cues = [cue_of(1000, 2000, 14), cue_of(2500, 3500, each(15, 40))]
  expect times(offers(cues, [3500], plain)) == [(600, 2000), (2000, 3500)]
}

test "a cue that time can't cure gets what a curable one leaves, in whole characters" {
  cues = [cue_of(0, 1000, 40), cue_of(1500, 2500, 13)]
  expect times(offers(cues, [2500], Standard { speed: 10, gap: 80 })) == [(0, 1100), (1200, 2500)]
}

test "no film is too empty or too late" {
  expect offers([], [5], plain).is_empty()
  late = [cue_of(span.last_time - 500, span.last_time - 100, 10)]
  expect times(offers(late, [], plain)) == [(span.last_time - 1000, span.last_time)]
}

test "two cues that overlap borrow on their outer sides" {
  cues = [cue_of(1000, 2000, 14), cue_of(1800, 2800, 13)]
  expect times(offers(cues, [], plain)) == [(600, 2000), (1800, 3100)]
  twins = [cue_of(1000, 2000, 14), cue_of(1000, 2000, 13)]
  expect times(offers(twins, [], plain)) == [(600, 2000), (1000, 2300)]
}

test "a cue with another inside it shares the silence after it with the next" {
  cues = [cue_of(1000, 4000, 50), cue_of(2000, 3000, 15), cue_of(4500, 5500, 20)]
  expect times(offers(cues, [6300], plain)) == [(0, 4300), (2000, 3000), (4300, 6300)]
  expect times(offers(cues, [5500], plain)) == [(0, 4500), (2000, 3000), (4500, 5500)]
}

test "time under a long cue isn't silence for the short ones inside it" {
  cues = [
    cue_of(1000, 9000), cue_of(2000, 3000, 20), cue_of(5000, 6000, 20), cue_of(9500, 9900, 20),
  ]
  expect times(offers(cues, [9900], plain))
    == [(1000, 9000), (2000, 3000), (5000, 6000), (9000, 9900)]
}

fn cuts(cues: [Cue], shots: [Time]) -> List<Int> {
  proved require are_in_film_order(cues) and are_sorted(shots)

  spans = offers(cues, shots, Standard { speed: 11, gap: 80 })
  List.filled_by(cues.size, at => reading.excess(cues[at].words.size, spans[at].length(), 11))
}

test "the cut that's asked for is enough, and a smaller one is only enough at another cue's cost" (
  beats: List<Beat>,
) {
  spacing = each(Spacing.apart, :overlapping, :together)
  (cues, shots) = (cues_of(beats, spacing), shots_of(beats, spacing))
  before = cuts(cues, shots)
  for at, cut in before[..min(before.size, 8)] {
    if cut == 0 { continue }
    var shorter = copy cues
    shorter[at].words.truncate(cues[at].words.size - cut + 1)
    almost = cuts(shorter, shots)
    expect almost[at] > 0 or any other in 0..cues.size { almost[other] > before[other] }

    shorter[at].words.truncate(cues[at].words.size - cut)
    after = cuts(shorter, shots)
    expect after[at] == 0 and every other in 0..cues.size { after[other] <= before[other] }
  }
}

test "a shot change on the edge of one cue doesn't stop another that starts after it" {
  cues = [cue_of(1000, 2000, 14), cue_of(1990, 2000, 3)]
  expect times(offers(cues, [1985], plain)) == [(600, 2000), (1990, 2290)]
}
