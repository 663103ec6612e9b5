// Compares the shares of silence with three searches. They go by README.md, and share nothing with
// the code that they check. None of them covers another's inputs and checks:
//
// - `most_readable` only counts cures. That's quick enough for six cues that lack up to 0.7 s each,
//   and for every way in which three cues can overlap.
// - `best_sharing` finds the very times, so it also checks who wins a tie, who gets what's left,
//   and that a cue lingers. It can only manage five cues that lack up to 0.4 s.
// - `Puzzle.best_on_frames` does that under a client's timing rules, with times at any millisecond
//   and shot changes near edges. It needs a frame rate, so the other two cover having none.
import random
import ./cue { Cue }
import ./film { Film }
import ./frames { Rate }
import ./helpers { Beat, Spacing, cue_of, cues_of, draw_film, draw_standard, shots_of, times }
import ./span { Time }
import ./standard { Standard }

// At this speed a character takes 100 ms, which is the step of the first two searches.
fn offered_times(cues: [Cue], shots: [Time], gap: Time) -> List<(Int, Int)> {
  film = Film("", cues, shots)
  expect film.cues == cues and film.shots == shots
  times(film.offers(Standard { speed: 10, gap }))
}

// Whether a cue may take the 100 ms that begin at `tick`, while the others are at `spans`.
fn may_borrow(tick: Int, at: Int, spans: [(Int, Int)], shots: [Time], gap: Int) -> Bool {
  (start, end) = spans[at]
  if tick < start {
    return tick >= 0
      and not shots.any(shot => tick < shot <= start)
      and spans[..at].all(earlier => earlier.1 + gap <= tick)
  }

  not shots.any(shot => end <= shot < tick + 100)
    and spans[..at].all(earlier => earlier.1 <= end)
    and spans[at + 1..].all(later => later.1 <= end or tick + 100 + gap <= later.0)
}

// Tries every way to cure the cues from `at` on, and returns how many can read in time.
fn most_readable(spans: [(Int, Int)], cues: [Cue], shots: [Time], gap: Int, at: Int) -> Int {
  (start, end) = spans.get(at) else return 0
  lack = cues[at].words.size * 100 - (end - start)
  var best = most_readable(spans, cues, shots, gap, at + 1)
  if lack <= 0 { return best + 1 }

  for early in 0..=lack by 100 {
    (from, to) = (start - early, end + lack - early)
    if from < start and not may_borrow(from, at, spans, shots, gap) { continue }
    if to > end and not may_borrow(to - 100, at, spans, shots, gap) { continue }
    tried = spans[..at] + [(from, to)] + spans[at + 1..]
    best = max(best, 1 + most_readable(tried, cues, shots, gap, at + 1))
  }

  best
}

fn expect_generous(cues: [Cue], shots: [Time], gap: Time) {
  offered = offered_times(cues, shots, gap)
  var readable = 0
  for at, (start, end) in offered {
    need = cues[at].words.size * 100
    expect end - start <= max(cues[at].span.length(), need)
    if end - start >= need {
      readable += 1
    } else {
      // No character has to go while there's silence beside its cue that nobody was offered.
      expect not may_borrow(start - 100, at, offered, shots, gap)
      expect not may_borrow(end, at, offered, shots, gap)
    }
  }

  expect readable == most_readable(times(cues.map(cue => cue.span)), cues, shots, gap, 0)
}

test "with overlaps or without, the most cues are cured and the rest get all that's left" (
  beats: List<Beat>,
) {
  (few, spacing) = (beats[..min(beats.size, 6)], each(Spacing.apart, :overlapping, :together))
  expect_generous(cues_of(few, spacing), shots_of(few, spacing), each(0, 100))
}

test "the shares are generous in every way that three short cues can overlap" {
  var choices = List<Cue>()
  for start in [1, 2, 4, 6] {
    for length in [1, 2, 4] {
      for lack in [1, 3] {
        choices.push(cue_of(start * 100, (start + length) * 100, length + lack))
      }
    }
  }

  (shot, gap) = (each(300, 900), each(0, 100))
  for first in choices {
    for second in choices.filter(cue => cue.span.start >= first.span.start) {
      for third in choices.filter(cue => cue.span.start >= second.span.start) {
        expect_generous([first, second, third], [shot], gap)
      }
    }
  }
}

// Sharings are ranked by how many cues they cure, then by how early those come, then by how long
// each cue is in turn, and last by how late each starts.
fn rank(spans: [(Int, Int)], cues: [Cue]) -> List<Int> {
  lengths = spans.map(span => span.1 - span.0)
  cures =
    List.filled_by(cues.size, at => if lengths[at] >= cues[at].words.size * 100 { 1 } else { 0 })
  [cures.sum()] + cures + lengths + spans.map(span => span.0)
}

// Tries every way for the cues from `at` on to borrow any part of what they lack.
fn best_sharing(
  spans: [(Int, Int)],
  cues: [Cue],
  shots: [Time],
  gap: Int,
  at: Int,
) -> List<(Int, Int)> {
  (start, end) = spans.get(at) else return spans
  var best = best_sharing(spans, cues, shots, gap, at + 1)
  for borrowed in 100..=cues[at].words.size * 100 - (end - start) by 100 {
    for early in 0..=borrowed by 100 {
      (from, to) = (start - early, end + borrowed - early)
      if from < start and not may_borrow(from, at, spans, shots, gap) { continue }
      if to > end and not may_borrow(to - 100, at, spans, shots, gap) { continue }
      tried = best_sharing(spans[..at] + [(from, to)] + spans[at + 1..], cues, shots, gap, at + 1)
      if rank(tried, cues) > rank(best, cues) { best = tried }
    }
  }

  best
}

test "the shares are the best of all: the most cures, the earliest first, and then the rest in order" {
  (spacing, gap) = (each(Spacing.apart, :overlapping, :together), each(0, 100))
  var dice = random.new(1)
  for _ in 0..1000 {
    beats = List.filled_by(5, _ => Beat {
      silence: dice.below(5),
      length: dice.below(9),
      lack: dice.below(6),
      shot: if dice.below(4) == 0 { dice.below(3) } else { none },
    })

    (cues, shots) = (cues_of(beats, spacing), shots_of(beats, spacing))
    expect offered_times(cues, shots, gap)
      == best_sharing(times(cues.map(cue => cue.span)), cues, shots, gap, 0)
  }
}

table frames_in_1001_seconds(rate: Rate) -> Int {
  :off        => 1_001_000
  :fps_23_976 => 24_000
  :fps_24     => 24_024
  :fps_25     => 25_025
  :fps_29_97  => 30_000
  :fps_30     => 30_030
}

// The film, and what the search needs to know of the standard.
data Puzzle { film: Film, standard: Standard, frames: List<Int>, gap: Int }

fn Puzzle.new(film: Film, standard: Standard) -> Puzzle {
  count = frames_in_1001_seconds(standard.rate)
  frames = List.filled_by(100, frame => (frame * 10_010_000 / count + 5) / 10)
  Puzzle { film, standard, frames, gap: Int(standard.gap_frames) * 1_001_000 / count }
}

// How many characters a cue could keep, or -1 if it would still be too brief.
fn Puzzle.kept(self, at: Int, span: (Int, Int)) -> Int {
  if span.1 - span.0 < @standard.least { return -1 }
  min(@film.cues[at].words.size, (span.1 - span.0) * @standard.speed / 1000)
}

fn Puzzle.starts(self, at: Int, spans: [(Int, Int)]) -> List<Int> {
  own = spans[at].0
  if @film.shots.any(shot => own < shot < spans[at].1 and shot - own <= 20) { return [own] }
  given = @film.cues[at].stretched_from else own
  sooner = @frames.filter(frame => {
    frame < own
      and given - frame <= (@standard.most_early else given)
      and not @film.shots.any(shot => frame < shot <= own)
      and spans[..at].all(earlier => earlier.1 + @gap <= frame)
  })

  [own] + sooner.reversed()
}

fn Puzzle.ends(self, at: Int, spans: [(Int, Int)]) -> List<Int> {
  own = spans[at].1
  if @film.shots.any(shot => spans[at].0 < shot < own and own - shot <= 20) { return [own] }
  [own] + @frames.filter(frame => {
    frame > own
      and not @film.shots.any(shot => own <= shot < frame)
      and spans[..at].all(earlier => earlier.1 <= own)
      and spans[at + 1..].all(later => later.1 <= own or frame + @gap <= later.0)
  })
}

// Sharings are ranked by how many cues they cure, then by how early those come, then by how much
// each cue keeps in turn, then by how late each starts, and last by how soon each ends.
fn Puzzle.rank(self, spans: [(Int, Int)]) -> List<Int> {
  kept = List.filled_by(spans.size, at => @kept(at, spans[at]))
  cures =
    List.filled_by(spans.size, at => if kept[at] == @film.cues[at].words.size { 1 } else { 0 })
  [cures.sum()] + cures + kept + spans.map(span => span.0) + spans.map(span => -span.1)
}

fn Puzzle.best_on_frames(self, spans: [(Int, Int)], at: Int) -> List<(Int, Int)> {
  if at == spans.size { return spans }
  (whole, ends) = (@film.cues[at].words.size, @ends(at, spans))
  var best = @best_on_frames(spans, at + 1)
  for start in @starts(at, spans) {
    for end in ends {
      if (start, end) != spans[at] {
        tried = @best_on_frames(spans[..at] + [(start, end)] + spans[at + 1..], at + 1)
        if @rank(tried) > @rank(best) { best = tried }
      }

      if @kept(at, (start, end)) == whole { break }
    }

    if @kept(at, (start, spans[at].1)) == whole { break }
  }

  best
}

test "under any timing rules, the shares are the best of all" {
  rate = Rate.all[each(1..Rate.all.size)]
  var dice = random.new(Int(rate))
  for _ in 0..1000 {
    (film, standard) = (draw_film(edit dice, 4), draw_standard(edit dice, rate))
    expect times(film.offers(standard))
      == Puzzle(film, standard).best_on_frames(times(film.cues.map(cue => cue.span)), 0)
  }
}
