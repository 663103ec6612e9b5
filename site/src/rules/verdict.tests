import random
import ./frames { Rate }
import ./helpers { Beat, Spacing, cues_of, draw_film, draw_standard, shots_of }

test "counts from before a rewrite, or from another film, change no verdict" (
  beats: List<Beat>,
  other_beats: List<Beat>,
  at: u8,
  words: Text,
) {
  var film = Film("", cues_of(beats, :apart), shots_of(beats, :apart))
  known = cues_of(if each(true, false) { beats } else { other_beats }, :apart)
    .map(cue => Counted(cue.words))
  if not beats.is_empty() { film.reword(Int(at) % beats.size, words) }
  standard = Standard { speed: 11, gap: 80 }
  expect judge(film, standard, known: known) == judge(film, standard)
}

test "stretching every cue cures those that were told to stretch, and asks no more of the rest" (
  beats: List<Beat>,
  speed: reading.Speed,
) {
  spacing = each(Spacing.apart, :overlapping, :together)
  film = Film("", cues_of(beats, spacing), shots_of(beats, spacing))
  standard = Standard { speed, gap: each(0, 84) }
  before = judge(film, standard)
  after = judge(film.stretched(Set.of(before.map(row => Int(row.at))), standard), standard)
  for at, row in before {
    if row.remedy == :stretch {
      expect after[at].remedy == :leave and after[at].span == row.offer
    } else {
      expect after[at] == row
    }
  }
}

test "under any timing rules, the cut that a row asks for and then its stretch cure it" {
  rate = Rate.all[each(0..Rate.all.size)]
  var dice = random.new(Int(rate)), seen = Set<Remedy>()
  for _ in 0..300 {
    (film, standard) = (draw_film(edit dice, 6), draw_standard(edit dice, rate))
    before = judge(film, standard)
    for row in before {
      seen.add(row.remedy)
      if row.remedy == :retime {
        expect row.offer == row.span and row.excess == 0 and row.is_too_brief
        continue
      }

      var cut = copy film
      cut.reword(row.at, "x".repeat(row.characters - row.excess))
      after = judge(cut.stretched(Set.of([Int(row.at)]), standard), standard)
      expect after[row.at].remedy == :leave and after[row.at].span == row.offer
      expect after.all(other => other.offer == before[other.at].offer)
    }
  }

  expect seen.size == Remedy.all.size
}

fn judge_without_limit(film: Film, at: Int, standard: Standard) -> List<Verdict> {
  var cues = copy film.cues
  cues[at].stretched_from = 0
  judge(Film("", cues, film.shots), standard)
}

test "a cue is held back just when it would be better off without its limit, and no earlier cure lost" {
  rate = Rate.all[each(0..Rate.all.size)]
  var dice = random.new(Int(rate)), held = 0
  for _ in 0..1000 {
    (film, standard) = (draw_film(edit dice, 5), draw_standard(edit dice, rate))
    rows = judge(film, standard)
    limits = holding_limits(film, rows, standard)
    held += limits.size
    for row in rows {
      var after = judge_without_limit(film, row.at, standard)
      cures = rows[..row.at].filter(other => other.remedy == :stretch).map(other => Int(other.at))
      if cures.any(at => after[at].remedy != :stretch) {
        after = judge_without_limit(film.stretched(Set.of(cures), standard), row.at, standard)
      }

      freed = after[row.at]
      is_better = freed.remedy != :retime and (row.remedy == :retime or freed.excess < row.excess)
      expect limits.has(row.at) == is_better
    }
  }

  expect held > 100
}

test "a cue that could keep a character is held back, even if its cure would cost an earlier one" {
  held = cue.Cue { ..helpers.cue_of(297, 306, 3), stretched_from: 338 }
  film = Film("", [helpers.cue_of(26, 100, 5), helpers.cue_of(65, 100, 2), held], [307])
  standard = Standard { speed: 28, gap: 30, most_early: 85 }
  expect holding_limits(film, judge(film, standard), standard).get(2) == 253
}
