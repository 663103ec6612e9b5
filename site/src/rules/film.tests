import ./helpers { cue_of, times }

const plain = Standard { speed: 10, gap: 0 }

fn times_of(film: Film) -> List<(Int, Int)> { times(film.cues.map(cue => cue.span)) }

fn three_cues() -> Film {
  Film("", [cue_of(5000, 6000, 90), cue_of(1000, 2000, 14), cue_of(2500, 3500, 15)], [6000, 3500])
}

test "cues pasted out of order are put in film order" {
  expect times_of(three_cues()) == [(1000, 2000), (2500, 3500), (5000, 6000)]
}

test "cues that start together stay in the order that they were pasted" {
  film = Film("", [cue_of(500, 900), cue_of(500, 700), cue_of(0, 100), cue_of(500, 800)], [])
  expect times_of(film) == [(0, 100), (500, 900), (500, 700), (500, 800)]
}

test "a stretch moves the cues that it cures, and a second one does nothing" {
  var film = three_cues()
  for _ in 0..each(1, 2) { film = film.stretched(Set.of([0, 1, 2]), plain) }
  expect times_of(film) == [(600, 2000), (2000, 3500), (5000, 6000)]
}

test "a cue stretched alone leaves its neighbor's share" {
  var film = three_cues()
  film = film.stretched(Set.of([0]), plain)
  expect times_of(film) == [(600, 2000), (2500, 3500), (5000, 6000)]
}

test "stretching some cues changes no offer to the rest" (
  beats: List<helpers.Beat>,
  chosen: List<u8>,
) {
  spacing = each(helpers.Spacing.apart, :overlapping, :together)
  var film = Film("", helpers.cues_of(beats, spacing), helpers.shots_of(beats, spacing))
  standard = Standard { speed: 11, gap: 80 }
  before = film.offers(standard)
  film = film.stretched(Set.of(chosen.map(at => Int(at) % 12)), standard)
  expect film.offers(standard) == before
}

test "times set by hand can't run into another cue, or jump over one" {
  var film = three_cues()
  expect film.retime(0, Span { start: 1000, end: 2501 }) fails Clash.overlaps(1)
  expect film.retime(0, Span { start: 4000, end: 4500 }) fails Clash.passes(1)
  film.retime(1, Span { start: 2000, end: 5000 })
  expect times_of(film) == [(1000, 2000), (2000, 5000), (5000, 6000)]
}

test "an overlap that came with the file can be made smaller" {
  var film = Film("", [cue_of(0, 3000), cue_of(2000, 4000)], [])
  film.retime(0, Span { start: 0, end: 2500 })
  expect times_of(film) == [(0, 2500), (2000, 4000)]
}
