// Closes the silences that are so short that a subtitle seems to flicker.
import ./cue { Cue, are_in_film_order }
import ./landing { can_end_at, widest }
import ./safety { are_safe, differ_only_at }
import ./shot_changes { are_sorted, crosses_no_shot, is_on_edge, latest_end }
import ./span { Span, Time }
import ./standard { Standard }

part proofs/closing

const half_a_second = 500

// Nothing is on screen from the end of cue `at` to the start of cue `next`, which is for longer
// than the gap but under half a second.
pub spec fn is_short_gap(at: Int, next: Int, cues: [Cue], gap: Time) -> Bool {
  0 <= at < next < cues.size
    and gap < cues[next].span.start - cues[at].span.end < 500
    and every other in 0..next { cues[other].span.end <= cues[at].span.end }
}

// There's an offer for each cue, which covers that cue.
pub spec fn are_offers(offers: [Span], cues: [Cue]) -> Bool {
  offers.size == cues.size and every at in 0..cues.size { offers[at].covers(cues[at].span) }
}

// A cue ends at `time`, and is offered the silence after it.
pub spec fn is_offered(time: Time, cues: [Cue], offers: [Span]) -> Bool {
  require offers.size == cues.size

  any at in 0..cues.size { cues[at].span.end == time and offers[at].end > time }
}

// The cue is chosen, and if the silence after it is offered to any that end there, it's to this
// one.
pub spec fn may_take(at: Int, cues: [Cue], chosen: Set<Int>, offers: [Span]) -> Bool {
  require 0 <= at < cues.size and offers.size == cues.size

  end = cues[at].span.end
  chosen.has(at) and (offers[at].end > end or not is_offered(end, cues, offers))
}

// A cue could linger until `end`, which is on a frame, leaves the gap before `next` and is past no
// shot change.
pub spec fn can_linger(end: Int, own: Span, next: Span, shots: [Time], standard: Standard) -> Bool {
  if end == own.end { return true }
  can_end_at(end, own, standard.rate)
    and end + standard.gap_in_use() <= next.start
    and every shot in shots {
      not (own.end <= shot < end or is_on_edge(shot, own.end, own))
    }
}

// Only a chosen cue that has a short gap after it has moved, and only into silence that no other
// cue is offered.
pub spec fn move_only_into_gaps(
  spans: [Span],
  cues: [Cue],
  chosen: Set<Int>,
  offers: [Span],
  gap: Time,
) -> Bool {
  spans.size == cues.size and offers.size == cues.size and every at in 0..cues.size {
    spans[at] == cues[at].span
      or (may_take(at, cues, chosen, offers) and any next in 0..cues.size {
        is_short_gap(at, next, cues, gap) and spans[at].end + gap <= offers[next].start
      })
  }
}

// If cue `at` has a short gap before cue `next`, it lingers for as long as it can before that one's
// offer, or else one that ends with it does.
pub spec fn is_closed(
  at: Int,
  next: Int,
  spans: [Span],
  cues: [Cue],
  shots: [Time],
  offers: [Span],
  standard: Standard,
) -> Bool {
  require spans.size == cues.size and offers.size == cues.size

  if is_short_gap(at, next, cues, standard.gap_in_use()) {
    any taker in 0..next {
      cues[taker].span.end == cues[at].span.end and every end: Time {
        if can_linger(end, cues[at].span, offers[next], shots, standard) { end <= spans[taker].end }
      }
    }
  }
}

// Each cue's offer, with any more time that its span now has.
pub spec fn with_offers(spans: [Span], offers: [Span]) -> [Span] {
  require spans.size == offers.size

  range_list(0, spans.size)
    .map(at => Span { ..offers[at], end: max(offers[at].end, spans[at].end) })
}

// How many of the cues have moved.
pub spec fn moved(spans: [Span], cues: [Cue]) -> Int {
  require spans.size == cues.size

  range_list(0, cues.size).count(at => spans[at] != cues[at].span)
}

// A chosen cue could move into a short gap before cue `next`.
spec fn can_close(
  next: Int,
  cues: [Cue],
  shots: [Time],
  chosen: Set<Int>,
  offers: [Span],
  standard: Standard,
) -> Bool {
  offers.size == cues.size and any at in 0..cues.size {
    may_take(at, cues, chosen, offers)
      and is_short_gap(at, next, cues, standard.gap_in_use())
      and any end: Time {
        end > cues[at].span.end and can_linger(end, cues[at].span, offers[next], shots, standard)
      }
  }
}

// How many of the first `size` cues have such a gap before them.
pub spec fn closable(
  size: Int,
  cues: [Cue],
  shots: [Time],
  chosen: Set<Int>,
  offers: [Span],
  standard: Standard,
) -> Int {
  range_list(0, size).count(next => can_close(next, cues, shots, chosen, offers, standard))
}

// Returns each cue's span, once the short gaps after the chosen cues are closed as far as the
// others' offers allow. Of cues that end together, the earliest that may take the silence does.
pub fn close(
  cues: [Cue],
  shots: [Time],
  chosen: Set<Int>,
  offers: [Span],
  standard: Standard,
) -> List<Span> {
  proved require are_in_film_order(cues) and are_sorted(shots) and are_offers(offers, cues)
  claim are_safe(result, cues, shots, standard)
  claim every at in 0..cues.size { result[at].start == cues[at].span.start }
  claim move_only_into_gaps(result, cues, chosen, offers, standard.gap_in_use())
  claim every next in 0..cues.size {
    every at in 0..next {
      if may_take(at, cues, chosen, offers) {
        is_closed(at, next, result, cues, shots, offers, standard)
      }
    }
  }

  claim moved(result, cues) == closable(cues.size, cues, shots, chosen, offers, standard)

  gap = standard.gap_in_use()
  spoken_for = offered_silences(cues, offers)
  var spans = cues.map(cue => cue.span), busy_until: Time = 0

  // The chosen cue that would take a silence that began at `busy_until`.
  var taker: Int? = none
  for at, cue in cues {
    invariant is_busy_until(busy_until, at, cues)
    invariant is_taker(taker, busy_until, at, cues, shots, chosen, offers)
    invariant are_closed_before(at, busy_until, spans, cues, shots, chosen, offers, standard)
    invariant moved(spans, cues) == closable(at, cues, shots, chosen, offers, standard)

    spec so_far = spans
    if taker is some(before) and gap < cue.span.start - busy_until < half_a_second {
      spans[before] = linger(cues[before].span, offers[at], shots, standard)
      proof closes_one(before, at, so_far, spans, cues, shots, chosen, offers, standard)
    }

    end = cue.span.end
    if end > busy_until { (busy_until, taker) = (end, none) }
    is_free =
      (offers[at].end > end or not spoken_for.has(end)) and latest_end(cue.span, shots) > end
    if taker is none and end == busy_until and chosen.has(at) and is_free { taker = at }
  }

  spans
}

// Returns the out time of each cue that's offered the silence after it.
fn offered_silences(cues: [Cue], offers: [Span]) -> Set<Time> {
  proved require offers.size == cues.size
  claim every time: Time { result.has(time) == is_offered(time, cues, offers) }

  var times = Set<Time>()
  for at, cue in cues {
    if offers[at].end > cue.span.end { times.add(cue.span.end) }
  }

  times
}

fn linger(own: Span, next: Span, shots: [Time], standard: Standard) -> Span {
  proved require are_sorted(shots)
  claim lingers_longest(result, own, next, shots, standard)

  until = min(next.start - standard.gap_in_use(), latest_end(own, shots))
  widest(own, own.start, until, standard.rate)
}

// How many cues a press moves, and how many of those a shot change or an offer stops early.
pub data Outcome { moved: Size, narrowed: Size }

// Returns what `close` would do.
pub fn outcome(
  cues: [Cue],
  shots: [Time],
  chosen: Set<Int>,
  offers: [Span],
  standard: Standard,
) -> Outcome {
  proved require are_in_film_order(cues) and are_sorted(shots) and are_offers(offers, cues)
  claim result.moved == closable(cues.size, cues, shots, chosen, offers, standard)

  spans = close(cues, shots, chosen, offers, standard)
  var total = 0, narrowed = 0
  for at, cue in cues {
    invariant total == range_list(0, at).count(done => spans[done] != cues[done].span)

    if spans[at] == cue.span { continue }
    total += 1

    // The gap is closed if the cue ends where it would with nothing to stop it early. That's with
    // no shot changes, and with the next cue's own span in place of its offer.
    next = cues[cues.partition_point(other => other.span.start <= cue.span.end)]
    fully_closed = linger(cue.span, next.span, [], standard)
    if spans[at] != fully_closed { narrowed += 1 }
  }

  Outcome { moved: total, narrowed }
}
