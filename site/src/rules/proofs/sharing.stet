// Why the shares of silence cure as many cues as any safe ones could, and leave none of it idle.
part of sharing

// Each room holds its cue, and keeps clear of the cues on either side.
spec fn are_rooms(rooms: [Span], cues: [Cue], gap: Time) -> Bool {
  rooms.size == cues.size
    and (every at in 0..cues.size { rooms[at].covers(cues[at].span) })
    and every at in 0..cues.size - 1 {
      (own, next) = (cues[at].span, cues[at + 1].span)
      (rooms[at].end == own.end or rooms[at].end + gap <= next.start)
        and (rooms[at + 1].start == next.start or own.end + gap <= rooms[at + 1].start)
    }
}

// Each cue has grown within its room, and none has run into the next.
spec fn are_placed(spans: [Span], cues: [Cue], rooms: [Span], gap: Time) -> Bool {
  spans.size == cues.size
    and rooms.size == cues.size
    and (every at in 0..cues.size {
      rooms[at].covers(spans[at]) and spans[at].covers(cues[at].span)
    })
    and every at in 0..cues.size - 1 {
      spans[at].end == cues[at].span.end or spans[at].end + gap <= spans[at + 1].start
    }
}

spec fn free_before(at: Int, plans: [Plan], cues: [Cue], gap: Time) -> Int {
  require 0 <= at <= plans.size and at <= cues.size

  if at == 0 { return 0 }
  max(cues[at - 1].span.end, plans[at - 1].from + plans[at - 1].length) + gap
}

// Each plan starts as soon as its room and the plan before it allow.
spec fn start_early(plans: [Plan], cues: [Cue], rooms: [Span], gap: Time) -> Bool {
  plans.size == cues.size and rooms.size == cues.size and every at in 0..cues.size {
    plans[at].from
      == min(cues[at].span.start, max(rooms[at].start, free_before(at, plans, cues, gap)))
  }
}

// Each plan fits in its room, and ends in time for the next.
spec fn are_possible(plans: [Plan], cues: [Cue], rooms: [Span], gap: Time) -> Bool {
  plans.size == cues.size and rooms.size == cues.size and every at in 0..cues.size {
    (own, end) = (cues[at].span, plans[at].from + plans[at].length)
    rooms[at].start <= plans[at].from <= own.start
      and plans[at].length >= own.length()
      and end <= rooms[at].end
      and (end <= own.end or at + 1 == cues.size or end + gap <= plans[at + 1].from)
  }
}

// How many of the first `size` spans are as long as their cues need.
spec fn cured(size: Int, spans: [Span], needs: [Int]) -> Int {
  require 0 <= size <= spans.size and size <= needs.size

  range_list(0, size).count(at => spans[at].length() >= needs[at])
}

// The rooms leave no silence out, so a safe rival has to keep within them too.
proof fn safe_spans_are_placed(
  spans: [Span],
  cues: [Cue],
  shots: [Time],
  rooms: [Span],
  gap: Time,
) {
  require end_in_order(cues) and are_safe(spans, cues, shots, gap) and are_rooms(rooms, cues, gap)
  require every at in 0..cues.size { is_whole(rooms[at], at, cues, shots, gap) }
  claim are_placed(spans, cues, rooms, gap)
}

// After any number of cues, taking each cure as it comes has either cured more than a rival has,
// or cured as many and left the next cue at least as much silence.
proof fn stays_ahead(
  size: Int,
  rival: [Span],
  spans: [Span],
  plans: [Plan],
  cues: [Cue],
  rooms: [Span],
  needs: [Int],
  gap: Time,
) {
  require 0 <= size <= cues.size and needs.size == cues.size and spans.size == cues.size
  require are_rooms(rooms, cues, gap) and are_placed(rival, cues, rooms, gap)
  require start_early(plans, cues, rooms, gap)
  require every at in 0..cues.size {
    cure = if plans[at].from + needs[at] <= rooms[at].end { needs[at] } else { 0 }
    spans[at].length() == plans[at].length and plans[at].length == max(cues[at].span.length(), cure)
  }

  spec lead = cured(size, spans, needs) - cured(size, rival, needs)
  claim lead > 0 or (lead == 0 and (size == cues.size or plans[size].from <= rival[size].start))

  if size > 0 {
    stays_ahead(size - 1, rival, spans, plans, cues, rooms, needs, gap)
  }
}

// Carries the count over from times to characters, and from the cures to the final shares.
proof fn more_are_readable(
  size: Int,
  rival: [Span],
  cures: [Span],
  spans: [Span],
  counts: [Size],
  needs: [Int],
  speed: Speed,
) {
  require 0 <= size <= counts.size
  require rival.size == counts.size
    and cures.size == counts.size
    and spans.size == counts.size
    and needs.size == counts.size
  require every at in 0..counts.size {
    if fits(counts[at], rival[at].length(), speed) { rival[at].length() >= needs[at] }
  }

  require every at in 0..counts.size {
    if cures[at].length() >= needs[at] { fits(counts[at], spans[at].length(), speed) }
  }

  claim readable(size, rival, counts, speed) <= cured(size, rival, needs)
  claim cured(size, cures, needs) <= readable(size, spans, counts, speed)

  if size > 0 {
    more_are_readable(size - 1, rival, cures, spans, counts, needs, speed)
  }
}

// The latest that a cue could end, while the next one has its span in `spans`.
spec fn last_end(at: Int, spans: [Span], cues: [Cue], rooms: [Span], gap: Time) -> Int {
  require 0 <= at < cues.size and spans.size == cues.size and rooms.size == cues.size

  if at + 1 == cues.size { return rooms[at].end }
  max(cues[at].span.end, min(rooms[at].end, spans[at + 1].start - gap))
}

// A cue only starts early if it ends as late as it can.
spec fn linger(spans: [Span], cues: [Cue], rooms: [Span], gap: Time) -> Bool {
  spans.size == cues.size and rooms.size == cues.size and every at in 0..cues.size {
    spans[at].start == cues[at].span.start or spans[at].end == last_end(at, spans, cues, rooms, gap)
  }
}

// Each cue has just the time that it needs, or else stays as it is.
spec fn are_cures(spans: [Span], cues: [Cue], rooms: [Span], needs: [Int], gap: Time) -> Bool {
  are_placed(spans, cues, rooms, gap)
    and linger(spans, cues, rooms, gap)
    and needs.size == cues.size
    and every at in 0..cues.size {
      spans[at] == cues[at].span or spans[at].length() == needs[at]
    }
}

// The cures sit as late as they can, so no longer spans would leave more silence before a cue.
proof fn longer_spans_start_no_later(
  from: Int,
  spans: [Span],
  cures: [Span],
  cues: [Cue],
  rooms: [Span],
  gap: Time,
) {
  require 0 <= from <= cues.size and are_placed(spans, cues, rooms, gap)
  require are_placed(cures, cues, rooms, gap) and linger(cures, cues, rooms, gap)
  require every at in 0..cues.size { spans[at].length() >= cures[at].length() }
  decreases cues.size - from
  claim every at in from..cues.size { spans[at].start <= cures[at].start }

  if from < cues.size {
    longer_spans_start_no_later(from + 1, spans, cures, cues, rooms, gap)
  }
}

// A rival that moves just this cue saves none of its characters.
spec fn gains_nothing(
  at: Int,
  rival: [Span],
  spans: [Span],
  cues: [Cue],
  rooms: [Span],
  needs: [Int],
  standard: Standard,
) -> Bool {
  require 0 <= at < cues.size and needs.size == cues.size

  if are_placed(rival, cues, rooms, standard.gap) and differ_only_at(at, rival, spans) {
    spans[at].length() >= needs[at]
      or room_for(rival[at].length(), standard.speed)
        <= room_for(spans[at].length(), standard.speed)
  } else {
    true
  }
}
