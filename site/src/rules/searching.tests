// Compares the shares of silence with a search of every sharing, under a client's timing rules.
// The search goes by README.md, and shares nothing with the code that it checks.
import random
import ./cue { Cue }
import ./film { Film }
import ./frames { Rate }
import ./helpers { cue_of, draw_film, draw_standard, times }
import ./standard { Standard }

table frames_in_1001_seconds(rate: Rate) -> Int {
  :off        => 1_001_000
  :fps_23_976 => 24_000
  :fps_24     => 24_024
  :fps_25     => 25_025
  :fps_29_97  => 30_000
  :fps_30     => 30_030
}

// The film, and what the search needs to know of the standard.
data Puzzle { film: Film, standard: Standard, frames: List<Int>, gap: Int }

fn Puzzle.new(film: Film, standard: Standard) -> Puzzle {
  count = frames_in_1001_seconds(standard.rate)
  frames = List.filled_by(100, frame => (frame * 10_010_000 / count + 5) / 10)
  Puzzle { film, standard, frames, gap: Int(standard.gap_frames) * 1_001_000 / count }
}

// How many characters a cue could keep, or -1 if it would still be too brief.
fn Puzzle.kept(self, at: Int, span: (Int, Int)) -> Int {
  if span.1 - span.0 < @standard.least { return -1 }
  min(@film.cues[at].words.size, (span.1 - span.0) * @standard.speed / 1000)
}

fn Puzzle.starts(self, at: Int, spans: [(Int, Int)]) -> List<Int> {
  own = spans[at].0
  if @film.shots.any(shot => own < shot < spans[at].1 and shot - own <= 20) { return [own] }
  given = @film.cues[at].stretched_from else own
  sooner = @frames.filter(frame => {
    frame < own
      and given - frame <= (@standard.most_early else given)
      and not @film.shots.any(shot => frame < shot <= own)
      and spans[..at].all(earlier => earlier.1 + @gap <= frame)
  })

  [own] + sooner.reversed()
}

fn Puzzle.ends(self, at: Int, spans: [(Int, Int)]) -> List<Int> {
  own = spans[at].1
  if @film.shots.any(shot => spans[at].0 < shot < own and own - shot <= 20) { return [own] }
  [own] + @frames.filter(frame => {
    frame > own
      and not @film.shots.any(shot => own <= shot < frame)
      and spans[..at].all(earlier => earlier.1 <= own)
      and spans[at + 1..].all(later => later.1 <= own or frame + @gap <= later.0)
  })
}

// Sharings are ranked by how many cues they cure, then by how early those come, then by how much
// each cue keeps in turn, then by how late each starts, and last by how soon each ends.
fn Puzzle.rank(self, spans: [(Int, Int)]) -> List<Int> {
  kept = List.filled_by(spans.size, at => @kept(at, spans[at]))
  cures =
    List.filled_by(spans.size, at => if kept[at] == @film.cues[at].words.size { 1 } else { 0 })
  [cures.sum()] + cures + kept + spans.map(span => span.0) + spans.map(span => -span.1)
}

fn Puzzle.best_sharing(self, spans: [(Int, Int)], at: Int) -> List<(Int, Int)> {
  if at == spans.size { return spans }
  (whole, ends) = (@film.cues[at].words.size, @ends(at, spans))
  var best = @best_sharing(spans, at + 1)
  for start in @starts(at, spans) {
    for end in ends {
      if (start, end) != spans[at] {
        tried = @best_sharing(spans[..at] + [(start, end)] + spans[at + 1..], at + 1)
        if @rank(tried) > @rank(best) { best = tried }
      }

      if @kept(at, (start, end)) == whole { break }
    }

    if @kept(at, (start, spans[at].1)) == whole { break }
  }

  best
}

test "under any timing rules, the shares are the best of all" {
  set_time_limit(120s)
  rate = Rate.all[each(1..Rate.all.size)]
  var dice = random.new(Int(rate))
  for _ in 0..1000 {
    (film, standard) = (draw_film(edit dice, 4), draw_standard(edit dice, rate))
    expect times(film.offers(standard))
      == Puzzle(film, standard).best_sharing(times(film.cues.map(cue => cue.span)), 0)
  }
}
