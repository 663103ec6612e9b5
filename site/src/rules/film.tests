import random
import ./frames { Rate }
import ./helpers { cue_of, draw_film, draw_standard, times }

const plain = Standard { speed: 10, gap: 0 }

fn times_of(film: Film) -> List<(Int, Int)> { times(film.cues.map(cue => cue.span)) }

fn three_cues() -> Film {
  Film("", [cue_of(5000, 6000, 90), cue_of(1000, 2000, 14), cue_of(2500, 3500, 15)], [6000, 3500])
}

test "cues pasted out of order are put in film order" {
  expect times_of(three_cues()) == [(1000, 2000), (2500, 3500), (5000, 6000)]
}

test "cues that start together stay in the order that they were pasted" {
  film = Film("", [cue_of(500, 900), cue_of(500, 700), cue_of(0, 100), cue_of(500, 800)], [])
  expect times_of(film) == [(0, 100), (500, 900), (500, 700), (500, 800)]
}

test "a stretch moves the cues that it cures, and a second one does nothing" {
  var film = three_cues()
  for _ in 0..each(1, 2) { film = film.stretched(Set.of([0, 1, 2]), plain) }
  expect times_of(film) == [(600, 2000), (2000, 3500), (5000, 6000)]
}

test "a cue stretched alone leaves its neighbor's share" {
  var film = three_cues()
  film = film.stretched(Set.of([0]), plain)
  expect times_of(film) == [(600, 2000), (2500, 3500), (5000, 6000)]
}

// These films are of any length, and their times are in tenths of a second, so that cues often tie.
test "stretching some cues changes no offer to the rest" (
  beats: List<helpers.Beat>,
  chosen: List<u8>,
) {
  spacing = each(helpers.Spacing.apart, :overlapping, :together)
  var film = Film("", helpers.cues_of(beats, spacing), helpers.shots_of(beats, spacing))
  standard = Standard { speed: 11, gap: 80 }
  before = film.offers(standard)
  film = film.stretched(Set.of(chosen.map(at => Int(at) % 12)), standard)
  expect film.offers(standard) == before
}

// This adds the timing rules, times at any millisecond and shot changes near edges, on six cues.
test "under any timing rules, stretching some cues changes no offer to the rest" {
  rate = Rate.all[each(0..Rate.all.size)]
  var dice = random.new(Int(rate))
  for _ in 0..1000 {
    (film, standard) = (draw_film(edit dice, 6), draw_standard(edit dice, rate))
    chosen = Set.of(List.filled_by(3, _ => dice.below(6)))
    expect film.stretched(chosen, standard).offers(standard) == film.offers(standard)
  }
}

test "times set by hand can't run into another cue, or jump over one" {
  var film = three_cues()
  expect film.retime(0, Span { start: 1000, end: 2501 }) fails Clash.overlaps(1)
  expect film.retime(0, Span { start: 4000, end: 4500 }) fails Clash.passes(1)
  film.retime(1, Span { start: 2000, end: 5000 })
  expect times_of(film) == [(1000, 2000), (2000, 5000), (5000, 6000)]
}

test "an overlap that came with the file can be made smaller" {
  var film = Film("", [cue_of(0, 3000), cue_of(2000, 4000)], [])
  film.retime(0, Span { start: 0, end: 2500 })
  expect times_of(film) == [(0, 2500), (2000, 4000)]
}

test "however often it's stretched, a cue keeps within the earliest start that's then set" {
  var dice = random.new(each(0..4))
  for _ in 0..200 {
    var film = draw_film(edit dice, 4)
    var given = film.cues.map(cue => cue.stretched_from else cue.span.start)
    for _ in 0..12 {
      (at, rate) = (dice.below(4), Rate.all[dice.below(Rate.all.size)])
      (own, standard) = (film.cues[at].span, draw_standard(edit dice, rate))
      match dice.below(3) {
        0 => film.reword(at, "{film.cues[at].words}xx")
        1 => if own.length() > 1 { film.retime(at, Span { ..own, end: own.end - 1 }) }
        else => if own.length() > 1 {
          film.retime(at, Span { ..own, start: own.start + 1 }) catch _ { continue }
          given[at] = own.start + 1
        }
      }

      before = times_of(film)
      film = film.stretched(Set.of([0, 1, 2, 3]), standard)
      for place, (start, _) in times_of(film) {
        expect film.cues[place].given_start() == given[place]
        if standard.most_early is some(early) {
          expect start == before[place].0 or given[place] - start <= early
        }
      }
    }
  }
}
