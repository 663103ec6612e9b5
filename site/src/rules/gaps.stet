// Closes the silences that are so short that a subtitle seems to flicker.
import ./cue { Cue, are_in_film_order }
import ./edges { can_end_at, widest }
import ./room { are_sorted, crosses_no_shot, is_on_edge, latest_end }
import ./sharing { Standard, are_safe }
import ./span { Span, Time }

part proofs/closing

const half_a_second = 500

// Nothing is on screen from the end of cue `at` to the start of cue `next`, which is for longer
// than the gap but under half a second.
pub spec fn is_short_gap(at: Int, next: Int, cues: [Cue], gap: Time) -> Bool {
  0 <= at < next < cues.size
    and gap < cues[next].span.start - cues[at].span.end < 500
    and every other in 0..next { cues[other].span.end <= cues[at].span.end }
}

// A cue could linger until `end`, which is on a frame, leaves the gap before `next` and is past no
// shot change.
pub spec fn can_linger(end: Int, own: Span, next: Span, shots: [Time], standard: Standard) -> Bool {
  can_end_at(end, own, standard.rate)
    and end + standard.gap_in_use() <= next.start
    and every shot in shots {
      end == own.end or not (own.end <= shot < end or is_on_edge(shot, own.end, own))
    }
}

// Only a chosen cue that has a short gap after it has moved.
pub spec fn move_only_into_gaps(spans: [Span], cues: [Cue], chosen: Set<Int>, gap: Time) -> Bool {
  spans.size == cues.size and every at in 0..cues.size {
    spans[at] == cues[at].span
      or (chosen.has(at) and any next in 0..cues.size { is_short_gap(at, next, cues, gap) })
  }
}

// If cue `at` has a short gap before cue `next`, it lingers for as long as it can, or else one that
// ends with it does.
pub spec fn is_closed(
  at: Int,
  next: Int,
  spans: [Span],
  cues: [Cue],
  shots: [Time],
  standard: Standard,
) -> Bool {
  require spans.size == cues.size

  if is_short_gap(at, next, cues, standard.gap_in_use()) {
    any taker in 0..next {
      cues[taker].span.end == cues[at].span.end and every end: Time {
        if can_linger(end, cues[at].span, cues[next].span, shots, standard) {
          end <= spans[taker].end
        }
      }
    }
  }
}

// Each cue's offer, with any more time that its span now has.
pub spec fn with_offers(spans: [Span], offers: [Span]) -> [Span] {
  require spans.size == offers.size

  range_list(0, spans.size)
    .map(at => Span { ..offers[at], end: max(offers[at].end, spans[at].end) })
}

// How many of the cues have moved.
pub spec fn moved(spans: [Span], cues: [Cue]) -> Int {
  require spans.size == cues.size

  range_list(0, cues.size).count(at => spans[at] != cues[at].span)
}

// A chosen cue could move into a short gap before cue `next`.
spec fn can_close(
  next: Int,
  cues: [Cue],
  shots: [Time],
  chosen: Set<Int>,
  standard: Standard,
) -> Bool {
  any at in 0..cues.size {
    chosen.has(at) and is_short_gap(at, next, cues, standard.gap_in_use()) and any end: Time {
      end > cues[at].span.end and can_linger(end, cues[at].span, cues[next].span, shots, standard)
    }
  }
}

// How many of the first `size` cues have such a gap before them.
pub spec fn closable(
  size: Int,
  cues: [Cue],
  shots: [Time],
  chosen: Set<Int>,
  standard: Standard,
) -> Int {
  range_list(0, size).count(next => can_close(next, cues, shots, chosen, standard))
}

// Returns each cue's span, once the short gaps after the chosen cues are closed. Of cues that end
// together only one may take the silence, and that's the earliest unless another is `favored`.
pub fn close(
  cues: [Cue],
  shots: [Time],
  chosen: Set<Int>,
  favored: Set<Int>,
  standard: Standard,
) -> List<Span> {
  proved require are_in_film_order(cues) and are_sorted(shots)
  claim are_safe(result, cues, shots, standard)
  claim every at in 0..cues.size { result[at].start == cues[at].span.start }
  claim move_only_into_gaps(result, cues, chosen, standard.gap_in_use())
  claim every next in 0..cues.size {
    every at in 0..next {
      if chosen.has(at) { is_closed(at, next, result, cues, shots, standard) }
    }
  }

  claim moved(result, cues) == closable(cues.size, cues, shots, chosen, standard)

  gap = standard.gap_in_use()
  var spans = cues.map(cue => cue.span), busy_until: Time = 0

  // The chosen cue that would take a silence that began at `busy_until`.
  var taker: Int? = none
  for at, cue in cues {
    invariant is_busy_until(busy_until, at, cues)
    invariant is_taker(taker, busy_until, at, cues, shots, chosen)
    invariant are_closed_before(at, busy_until, spans, cues, shots, chosen, standard)
    invariant moved(spans, cues) == closable(at, cues, shots, chosen, standard)

    spec so_far = spans
    if taker is some(before) and gap < cue.span.start - busy_until < half_a_second {
      spans[before] = linger(cues[before].span, cue.span, shots, standard)
      proof closes_one(before, at, so_far, spans, cues, shots, chosen, standard)
    }

    if cue.span.end > busy_until { (busy_until, taker) = (cue.span.end, none) }
    is_free = chosen.has(at) and latest_end(cue.span, shots) > cue.span.end
    if cue.span.end == busy_until and is_free and (taker is none or favored.has(at)) { taker = at }
  }

  spans
}

fn linger(own: Span, next: Span, shots: [Time], standard: Standard) -> Span {
  proved require are_sorted(shots) and own.end + standard.gap_in_use() <= next.start
  claim lingers_longest(result, own, next, shots, standard)

  until = min(next.start - standard.gap_in_use(), latest_end(own, shots))
  widest(own, own.start, until, standard.rate)
}

// Returns how many cues `close` would move, whichever are favored.
pub fn count(cues: [Cue], shots: [Time], chosen: Set<Int>, standard: Standard) -> Size {
  proved require are_in_film_order(cues) and are_sorted(shots)
  claim result == closable(cues.size, cues, shots, chosen, standard)

  spans = close(cues, shots, chosen, Set(), standard)
  var total = 0
  for at, cue in cues {
    invariant total == range_list(0, at).count(done => spans[done] != cues[done].span)

    if spans[at] != cue.span { total += 1 }
  }

  total
}
