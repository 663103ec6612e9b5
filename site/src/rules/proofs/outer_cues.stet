// Why it's enough to share the silence among the outer cues.
part of sharing

// To reach a cue that's inside another, a stretch would first have to run into that other.
proof fn pair_stays_apart(
  earlier: Int,
  later: Int,
  nested: Nesting,
  shares: [Span],
  shots: [Time],
  standard: Standard,
) {
  require 0 <= earlier < later < nested.cues.size and are_in_film_order(nested.cues)
  require are_safe(shares, nested.pick(nested.cues), shots, standard)

  spec cues = nested.cues
  spec spans = nested.spread(shares)
  claim keep_apart(
    cues[earlier].span,
    cues[later].span,
    spans[earlier],
    spans[later],
    standard.gap_in_use(),
  )
}

proof fn spread_is_safe(nested: Nesting, shares: [Span], shots: [Time], standard: Standard) {
  require are_in_film_order(nested.cues)
    and are_safe(shares, nested.pick(nested.cues), shots, standard)
  claim are_safe(nested.spread(shares), nested.cues, shots, standard)

  (cues, spans) = (nested.cues, nested.spread(shares))
  prove every later in 0..cues.size {
    every earlier in 0..later {
      keep_apart(
        cues[earlier].span,
        cues[later].span,
        spans[earlier],
        spans[later],
        standard.gap_in_use(),
      )
    }
  } by {
    pair_stays_apart(earlier, later, nested, shares, shots, standard)
  }
}

// Any safe sharing of the whole film is a safe sharing of its outer cues, and moves no others.
proof fn safe_spans_are_spread(rival: [Span], nested: Nesting, shots: [Time], standard: Standard) {
  require are_safe(rival, nested.cues, shots, standard)
  claim are_safe(nested.pick(rival), nested.pick(nested.cues), shots, standard)
  claim nested.spread(nested.pick(rival)) == rival
}

// A cue that's inside another counts the same for both, so only the outer cues can give a lead.
proof fn lead_is_the_same(
  size: Int,
  rival: [Span],
  nested: Nesting,
  shares: [Span],
  counts: [Size],
  standard: Standard,
) {
  require 0 <= size <= nested.cues.size and shares.size == nested.outer.size
  require counts.size == nested.cues.size and rival.size == nested.cues.size
  require nested.spread(nested.pick(rival)) == rival

  spec ranks = if size == 0 { 0 } else { nested.hosts[size - 1] + 1 }
  spec outer_counts = nested.pick(counts)
  claim readable(size, nested.spread(shares), counts, standard)
      - readable(size, rival, counts, standard)
    == readable(ranks, shares, outer_counts, standard)
      - readable(ranks, nested.pick(rival), outer_counts, standard)
  claim size < nested.cues.size or ranks == nested.outer.size

  if size > 0 {
    lead_is_the_same(size - 1, rival, nested, shares, counts, standard)
  }
}

// A rival that did better for the whole film would do better for its outer cues.
proof fn spread_is_generous(
  nested: Nesting,
  shares: [Span],
  counts: [Size],
  shots: [Time],
  standard: Standard,
) {
  require counts.size == nested.cues.size
  require cure_the_most(shares, nested.pick(nested.cues), nested.pick(counts), shots, standard)
  require cut_the_fewest(shares, nested.pick(nested.cues), nested.pick(counts), shots, standard)

  spec cues = nested.cues
  spec spans = nested.spread(shares)
  claim cure_the_most(spans, cues, counts, shots, standard)
  claim cut_the_fewest(spans, cues, counts, shots, standard)

  size = cues.size
  prove every rival: List<Span> {
    if are_safe(rival, cues, shots, standard) {
      readable(size, rival, counts, standard) <= readable(size, spans, counts, standard)
    }
  } by {
    safe_spans_are_spread(rival, nested, shots, standard)
    lead_is_the_same(size, rival, nested, shares, counts, standard)
  }

  prove every rival: List<Span> {
    every at in 0..size {
      if are_safe(rival, cues, shots, standard) and differ_only_at(at, rival, spans) {
        not is_gain(counts[at], spans[at].length(), rival[at].length(), standard)
      }
    }
  } by {
    // Seen among the outer cues, the rival is still safe and still moves only one.
    safe_spans_are_spread(rival, nested, shots, standard)
    prove differ_only_at(nested.hosts[at], nested.pick(rival), shares)
  }
}
