import random
import ./film { Film }
import ./frames { Rate }
import ./helpers { cue_of, draw_film, draw_standard }
import ./verdict

const usual = Standard { speed: 17, gap: 80 }

fn places(film: Film) -> List<Int> { List.filled_by(film.cues.size, at => at) }

fn ends(film: Film) -> List<Int> { film.cues.map(cue => Int(cue.span.end)) }

fn outcome_of(film: Film, chosen: Set<Int>, standard: Standard) -> Outcome {
  film.gaps_to_close(chosen, film.offers(standard), standard)
}

// Returns the number for the button, and the out times after a press.
fn press(film: Film, standard: Standard = usual, hidden: [Int] = []) -> (Int, List<Int>) {
  chosen = Set.of(places(film).filter(at => not hidden.has(at)))
  (outcome_of(film, chosen, standard).moved, ends(film.with_gaps_closed(chosen, standard)))
}

test "a gap is short from just over the chosen gap to just under half a second" {
  (silence, count, end) =
    each((0, 0, 2000), (80, 0, 2000), (81, 1, 2001), (499, 1, 2419), (500, 0, 2000))
  film = Film("", [cue_of(1000, 2000), cue_of(2000 + silence, 4000)], [])
  expect press(film) == (count, [end, 4000])
}

test "the silence before the first cue or after the last is no gap" {
  expect press(Film("", [], [])) == (0, [])
  expect press(Film("", [cue_of(300, 2000)], [2300])) == (0, [2000])
}

test "a cue stops at a shot change in the gap, and is only counted if it moves" {
  (shot, rate, count, end) = each(
    (1979, Rate.off, 1, 2220),
    (1980, :off, 0, 2000),
    (1999, :off, 0, 2000),
    (2000, :off, 0, 2000),
    (2100, :off, 1, 2100),
    (2300, :off, 1, 2220),
    (2100, :fps_25, 1, 2080),
    (2039, :fps_25, 0, 2000),
  )
  film = Film("", [cue_of(1000, 2000), cue_of(2300, 4000)], [shot])
  expect press(film, standard: Standard { ..usual, rate }) == (count, [end, 4000])
}

test "a gap is only narrowed if the cue would have ended later but for the shot change" {
  (shot, rate, narrowed) =
    each((2219, Rate.off, 1), (2220, :off, 0), (2199, :fps_25, 1), (2200, :fps_25, 0))
  film = Film("", [cue_of(1000, 2000), cue_of(2300, 4000)], [shot])
  expect outcome_of(film, Set.of([0]), Standard { ..usual, rate }) == Outcome { moved: 1, narrowed }
}

test "a cue that's inside another has no gap, and the long one has the gap after both" {
  cues = [cue_of(1000, 4000), cue_of(1500, 2000), cue_of(2300, 3900), cue_of(4300, 5000)]
  expect press(Film("", cues, [])) == (1, [4220, 2000, 3900, 5000])
  expect press(Film("", cues, []), hidden: [0]) == (0, [4000, 2000, 3900, 5000])
}

test "of cues that end together, the earliest that's showing closes the gap" {
  film = Film("", [cue_of(1000, 3000), cue_of(2000, 3000), cue_of(3300, 5000)], [])
  expect press(film) == (1, [3220, 3000, 5000])
  expect press(film, hidden: [0]) == (1, [3000, 3220, 5000])
}

test "but one that's offered the silence keeps it, even if it's hidden" {
  // The first can start sooner instead, and the second can't.
  film = Film("", [cue_of(1000, 3000, 36), cue_of(2000, 3000, 20), cue_of(3300, 5000)], [])
  expect press(film) == (1, [3000, 3220, 5000])
  expect press(film, hidden: [1]) == (0, [3000, 3000, 5000])
}

test "a shot change on the edge of one doesn't stop another that starts after it" {
  film = Film("", [cue_of(1000, 3000), cue_of(2990, 3000), cue_of(3300, 5000)], [2985])
  expect press(film) == (1, [3000, 3220, 5000])
}

// This follows "Closing short gaps" in README.md, and tries each frame in each gap. It returns the
// out times, and how many gaps are only narrowed.
fn model(film: Film, chosen: Set<Int>, standard: Standard) -> (List<Int>, Int) {
  (cues, rate, offers) = (film.cues, standard.rate, film.offers(standard))
  gap = if rate == :off {
    standard.gap
  } else {
    Int(standard.gap_frames) * rate.period / rate.frames
  }

  var found = ends(film), narrowed = 0
  for at, cue in cues {
    end = cue.span.end
    next_shown =
      cues.filter(other => other.span.end > end).map(other => other.span.start).min() else continue
    if next_shown - end <= gap or next_shown - end >= 500 { continue }

    together = places(film).filter(other => {
      ends_on_shot =
        film.shots.any(shot => cues[other].span.start < shot < end and end - shot <= 20)
      chosen.has(other) and cues[other].span.end == end and not ends_on_shot
    })

    offered = places(film).filter(other => cues[other].span.end == end and offers[other].end > end)
    if not together.has(at) or (offered + together).first() != at { continue }

    later = places(film).filter(other => cues[other].span.end > end)
    var is_stopped = false
    for frame in end * rate.frames / rate.period..=next_shown * rate.frames / rate.period + 1 {
      time = (2 * frame * rate.period + rate.frames) / (2 * rate.frames)
      crosses_shot = film.shots.any(shot => end <= shot < time)
      takes_offer = later.any(other => time + gap > offers[other].start)
      if time <= end or time > next_shown - gap { continue }
      if crosses_shot or takes_offer { is_stopped = true } else { found[at] = time }
    }

    if is_stopped and found[at] > end { narrowed += 1 }
  }

  (found, narrowed)
}

test "on drawn films, a press agrees with a slow model, and leaves nothing for a second" (
  seed: u32,
) {
  var dice = random.new(seed)
  rate = each(Rate.all)
  drawn = draw_film(edit dice, 12)

  // Taking cues out makes some of the silences too long.
  film = Film("", drawn.cues.filter(_ => dice.below(4) > 0), drawn.shots)
  standard = draw_standard(edit dice, rate)
  chosen = Set.of(places(film).filter(_ => dice.below(5) > 0))
  closed = film.with_gaps_closed(chosen, standard)
  said = outcome_of(film, chosen, standard)
  expect (ends(closed), Int(said.narrowed)) == model(film, chosen, standard)
  expect said.moved == places(film).count(at => closed.cues[at] != film.cues[at])
  expect outcome_of(closed, chosen, standard).moved == 0
}

test "on drawn films, a press costs no cue a cure, a character or any of its offer" {
  rate = each(Rate.all)
  var dice = random.new(Int(rate)), moved = 0
  for _ in 0..1000 {
    drawn = draw_film(edit dice, 8)
    film = Film("", drawn.cues.filter(_ => dice.below(4) > 0), drawn.shots)
    standard = draw_standard(edit dice, rate)
    closed = film.with_gaps_closed(Set.of(places(film).filter(_ => dice.below(5) > 0)), standard)
    after = verdict.judge(closed, standard)
    for was in verdict.judge(film, standard) {
      now = after[was.at]
      expect now.excess == was.excess and (now.remedy == :retime) == (was.remedy == :retime)
      if now.span == was.span { expect now.offer == was.offer } else { moved += 1 }
    }
  }

  expect moved > 500
}
