// How far each cue could stretch if no other cue did.
import ./cue { Cue, are_in_film_order, end_in_order }
import ./shot_changes {
  are_sorted, crosses_no_shot, inner_start, is_on_edge, latest_end, shot_at_or_before,
}
import ./span { Span, Time, last_time }

// Returns each cue's span with the silence on both sides, up to a shot change or to `gap` short of
// another cue. Two neighbors' rooms share the silence between them, and cues that end together
// share the silence after them.
pub fn rooms(cues: [Cue], shots: [Time], gap: Time) -> List<Span> {
  proved require are_in_film_order(cues) and end_in_order(cues) and are_sorted(shots)
  claim are_around(result, cues)
  claim every at in 0..cues.size { is_room(result[at], at, cues, shots, gap) }
  claim every at in 0..cues.size { is_whole(result[at], at, cues, shots, gap) }

  up_to_shots = List.filled_by(cues.size, at => {
    own = cues[at].span
    free_from = if at == 0 { 0 } else { cues[at - 1].span.end + gap }
    Span {
      start: min(own.start, max(free_from, shot_at_or_before(inner_start(own), shots))),
      end: latest_end(own, shots),
    }
  })

  cut_short(up_to_shots, cues.map(cue => cue.span), cues, gap)
}

// Ends each room `gap` short of the next of `spans` that outlasts the room's cue.
pub fn cut_short(whole: [Span], spans: [Span], cues: [Cue], gap: Time) -> List<Span> {
  proved require end_in_order(cues) and are_around(whole, cues) and are_grown(spans, cues)
  claim are_around(result, cues)
  claim every at in 0..cues.size {
    result[at].start == whole[at].start
      and result[at].end <= whole[at].end
      and clears_the_rest(result[at].end, at, spans, cues, gap)
  }

  claim every at in 0..cues.size {
    result[at].end == whole[at].end or is_stopped(result[at].end, at, spans, cues, gap)
  }

  var found: List<Span> = whole, free_until: Int = last_time
  for at, cue in reverse cues {
    invariant is_free_until(free_until, at, spans, cues, gap)

    if spans.get(at + 1) is some(next) and next.end > cue.span.end { free_until = next.start - gap }
    found[at].end = free_until.clamp(cue.span.end, whole[at].end)
  }

  found
}

// Each room covers its cue, and they end in order.
pub spec fn are_around(found: [Span], cues: [Cue]) -> Bool {
  found.size == cues.size
    and (every at in 0..cues.size { found[at].covers(cues[at].span) })
    and every at in 1..cues.size { found[at - 1].end <= found[at].end }
}

// Each span covers its cue, and they start in order.
pub spec fn are_grown(spans: [Span], cues: [Cue]) -> Bool {
  spans.size == cues.size
    and (every at in 0..cues.size { spans[at].covers(cues[at].span) })
    and every at in 1..cues.size { spans[at - 1].start <= spans[at].start }
}

// Cue `at` could last until `end`, while the later cues have these spans.
pub spec fn clears_the_rest(end: Int, at: Int, spans: [Span], cues: [Cue], gap: Time) -> Bool {
  require 0 <= at < cues.size

  every later in at + 1..spans.size {
    end == cues[at].span.end
      or spans[later].end == cues[at].span.end
      or end + gap <= spans[later].start
  }
}

// One of the later spans keeps cue `at` from lasting past `end`.
pub spec fn is_stopped(end: Int, at: Int, spans: [Span], cues: [Cue], gap: Time) -> Bool {
  require 0 <= at < cues.size

  any later in at + 1..spans.size {
    spans[later].end > cues[at].span.end and spans[later].start <= end + gap
  }
}

// `end` is `gap` short of the next span that outlasts cue `at`, or is the last time if none does.
pub spec fn is_free_until(end: Int, at: Int, spans: [Span], cues: [Cue], gap: Time) -> Bool {
  require 0 <= at <= cues.size

  if at == cues.size { return end == last_time }
  (end == last_time or is_stopped(end, at, spans, cues, gap))
    and every later in at + 1..spans.size {
      spans[later].end == cues[at].span.end or end + gap <= spans[later].start
    }
}

pub spec fn is_room(room: Span, at: Int, cues: [Cue], shots: [Time], gap: Time) -> Bool {
  require 0 <= at < cues.size

  span = cues[at].span
  room.covers(span)
    and crosses_no_shot(span, room, shots)
    and clears_the_rest(room.end, at, cues.map(cue => cue.span), cues, gap)
    and every earlier in 0..at {
      room.start == span.start or cues[earlier].span.end + gap <= room.start
    }
}

// The room leaves no silence out: on each side, something stops it from going further.
pub spec fn is_whole(room: Span, at: Int, cues: [Cue], shots: [Time], gap: Time) -> Bool {
  require 0 <= at < cues.size

  span = cues[at].span
  is_stopped_before = room.start == 0
    or (any shot in shots { room.start <= shot <= span.start })
    or (any shot in shots {
      room.start == span.start and is_on_edge(shot, span.start, span)
    })
    or any earlier in 0..at { room.start <= cues[earlier].span.end + gap }
  is_stopped_after = room.end == last_time
    or (any shot in shots { span.end <= shot <= room.end })
    or (any shot in shots { room.end == span.end and is_on_edge(shot, span.end, span) })
    or is_stopped(room.end, at, cues.map(cue => cue.span), cues, gap)

  is_stopped_before and is_stopped_after
}
