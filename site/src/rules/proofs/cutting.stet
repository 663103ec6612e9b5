// Why the cut that a row asks for is always enough.
part of verdict

// After that cut or a deeper one, the row reads in time or says Stretch, and Film.stretched claims
// that such a cue gets its offer.
pub proof fn the_cut_is_enough(film: Film, cut: Film, at: Int, standard: Standard) {
  require 0 <= at < film.cues.size and only_cue_changes(film, cut, at)
  require cut.cues[at] == Cue { ..film.cues[at], words: cut.cues[at].words }
  claim if judge(film, standard) returns before {
    if judge(cut, standard) returns after {
      (asked, done) = (before[at], after[at])
      if asked.remedy == :rewrite and done.characters <= asked.characters - asked.excess {
        done.remedy == :stretch or done.remedy == :leave
      }
    }
  }

  if judge(film, standard) returns before {
    if judge(cut, standard) returns after {
      (asked, done) = (before[at], after[at])
      if asked.remedy == :rewrite and done.characters <= asked.characters - asked.excess {
        (spans, new_spans) = (offers_in(before), offers_in(after))
        (counts, fewer) = (counts_in(before), counts_in(after))
        prove are_safe(spans, cut.cues, cut.shots, standard)
        prove are_safe(new_spans, film.cues, film.shots, standard)

        // The old shares now cure one more than any could before, so the new ones do too. That can
        // only be the cue that was cut.
        only_one_is_recounted(film.cues.size, at, spans, counts, fewer, standard)
        only_one_is_recounted(film.cues.size, at, new_spans, counts, fewer, standard)
        prove is_enough(fewer[at], spans[at].length(), standard)
        prove is_enough(fewer[at], new_spans[at].length(), standard)
      }
    }
  }
}

proof fn only_one_is_recounted(
  size: Int,
  at: Int,
  spans: [Span],
  counts: [Size],
  fewer: [Size],
  standard: Standard,
) {
  require 0 <= size <= spans.size and counts.size == spans.size and fewer.size == spans.size
  require 0 <= at < spans.size
    and every other in 0..spans.size { other == at or fewer[other] == counts[other] }

  spec was = if at < size and is_enough(counts[at], spans[at].length(), standard) { 1 } else { 0 }
  spec now = if at < size and is_enough(fewer[at], spans[at].length(), standard) { 1 } else { 0 }
  claim readable(size, spans, fewer, standard) - now
    == readable(size, spans, counts, standard) - was

  if size > 0 {
    only_one_is_recounted(size - 1, at, spans, counts, fewer, standard)
  }
}
