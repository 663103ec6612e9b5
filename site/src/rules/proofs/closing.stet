// What holds partway through closing the gaps, when the loop has reached cue `at`.
part of gaps

// The last of the earlier cues goes off screen at `time`.
spec fn is_busy_until(time: Time, at: Int, cues: [Cue]) -> Bool {
  require 0 <= at <= cues.size

  (every earlier in 0..at { cues[earlier].span.end <= time })
    and if at == 0 {
      time == 0
    } else {
      any earlier in 0..at { cues[earlier].span.end == time }
    }
}

// This cue can't end any later, whatever the other cues do.
spec fn has_fixed_end(own: Span, shots: [Time]) -> Bool {
  own.end == span.last_time or any shot in shots { is_on_edge(shot, own.end, own) }
}

// `taker` is an earlier cue that ends at `time` and is free to go on, if there is one.
spec fn is_taker(
  taker: Int?,
  time: Time,
  at: Int,
  cues: [Cue],
  shots: [Time],
  chosen: Set<Int>,
  offers: [Span],
) -> Bool {
  require 0 <= at <= cues.size and offers.size == cues.size

  if taker is some(before) {
    0 <= before < at
      and may_take(before, cues, chosen, offers)
      and cues[before].span.end == time
      and not has_fixed_end(cues[before].span, shots)
  } else {
    every earlier in 0..at {
      if may_take(earlier, cues, chosen, offers) and cues[earlier].span.end == time {
        has_fixed_end(cues[earlier].span, shots)
      }
    }
  }
}

spec fn lingers_longest(
  span: Span,
  own: Span,
  next: Span,
  shots: [Time],
  standard: Standard,
) -> Bool {
  span.start == own.start and can_linger(span.end, own, next, shots, standard) and every end: Time {
    if can_linger(end, own, next, shots, standard) { end <= span.end }
  }
}

// The gaps before the earlier cues are closed, and no cue that lasts until `time` has moved.
spec fn are_closed_before(
  at: Int,
  time: Time,
  spans: [Span],
  cues: [Cue],
  shots: [Time],
  chosen: Set<Int>,
  offers: [Span],
  standard: Standard,
) -> Bool {
  require 0 <= at <= cues.size and offers.size == cues.size

  are_safe(spans, cues, shots, standard)
    and move_only_into_gaps(spans, cues, chosen, offers, standard.gap_in_use())
    and (every other in 0..cues.size {
      spans[other].start == cues[other].span.start
        and if other >= at or cues[other].span.end >= time { spans[other] == cues[other].span }
    })
    and every next in 0..at {
      every earlier in 0..next {
        if may_take(earlier, cues, chosen, offers) {
          is_closed(earlier, next, spans, cues, shots, offers, standard)
        }
      }
    }
}

proof fn closes_one(
  taker: Int,
  at: Int,
  before: [Span],
  after: [Span],
  cues: [Cue],
  shots: [Time],
  chosen: Set<Int>,
  offers: [Span],
  standard: Standard,
) {
  require are_in_film_order(cues) and are_offers(offers, cues)
  require is_short_gap(taker, at, cues, standard.gap_in_use())
    and not has_fixed_end(cues[taker].span, shots)
  require may_take(taker, cues, chosen, offers)
  require are_closed_before(at, cues[taker].span.end, before, cues, shots, chosen, offers, standard)
  require differ_only_at(taker, after, before)
  require lingers_longest(after[taker], cues[taker].span, offers[at], shots, standard)
  claim are_closed_before(at + 1, cues[at].span.end, after, cues, shots, chosen, offers, standard)
  claim moved(after, cues)
    == moved(before, cues) + Int(can_close(at, cues, shots, chosen, offers, standard))

  prove every later in at..cues.size { cues[at].span.start <= cues[later].span.start }
  prove are_safe(after, cues, shots, standard)

  count_differs_at(
    range_list(0, cues.size),
    taker,
    other => before[other] != cues[other].span,
    other => after[other] != cues[other].span,
  )
}
