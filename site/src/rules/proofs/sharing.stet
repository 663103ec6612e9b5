// Why the shares of silence cure as many cues as any safe ones could, and leave none of it idle.
part of sharing

// Each room holds its cue, and keeps clear of the cues on either side.
spec fn are_rooms(rooms: [Span], cues: [Cue], gap: Time) -> Bool {
  are_in_film_order(cues)
    and end_in_order(cues)
    and are_around(rooms, cues)
    and every at in 0..cues.size - 1 {
      (own, next) = (cues[at].span, cues[at + 1].span)
      is_clear = if own.end == next.end {
        rooms[at].end == rooms[at + 1].end
      } else {
        rooms[at].end == own.end or rooms[at].end + gap <= next.start
      }

      is_clear and (rooms[at + 1].start == next.start or own.end + gap <= rooms[at + 1].start)
    }
}

// Each cue has grown within its room, and none has run into a later one.
spec fn are_placed(spans: [Span], cues: [Cue], rooms: [Span], gap: Time, rate: Rate) -> Bool {
  spans.size == cues.size
    and rooms.size == cues.size
    and (every at in 0..cues.size {
      rooms[at].covers(spans[at]) and lands_on_frames(spans[at], cues[at].span, rate)
    })
    and every at in 0..cues.size { clears_the_rest(spans[at].end, at, spans, cues, gap) }
}

// Each plan starts as soon as its room and the plans before it allow.
spec fn start_early(plans: [Plan], cues: [Cue], rooms: [Span], gap: Time, rate: Rate) -> Bool {
  plans.size == cues.size and rooms.size == cues.size and every at in 0..cues.size {
    (own, free_from) = (cues[at].span, free_before(at, plans))
    plans[at].from == within_reach(own, rooms[at], free_from, gap, rate).start
      and plans[at].free_from
        == max(free_from, end_from(plans[at].from + plans[at].length, own, rate) + gap)
  }
}

// Each plan fits in what the earlier ones leave of its room.
spec fn are_possible(plans: [Plan], cues: [Cue], rooms: [Span], gap: Time, rate: Rate) -> Bool {
  start_early(plans, cues, rooms, gap, rate) and every at in 0..cues.size {
    cues[at].span.length() <= plans[at].length <= longest(at, plans, cues, rooms[at], gap, rate)
      and plans[at].free_from <= rooms[at].end + gap
  }
}

// The last cue has nothing at stake, and each other's stake follows from the next one's.
spec fn are_stakes(
  stakes: [Stake],
  cues: [Cue],
  rooms: [Span],
  needs: [Int],
  gap: Time,
  rate: Rate,
) -> Bool {
  require rooms.size == cues.size and needs.size == cues.size

  stakes.size == cues.size and every at in 0..cues.size {
    cues[at].span.end <= stakes[at].spare_until <= rooms[at].end
      and stakes[at]
        == if at + 1 == cues.size {
          Stake { spare_until: rooms[at].end, is_contested: false }
        } else {
          stake_before(at + 1, stakes[at + 1], cues, rooms, needs[at + 1], gap, rate)
        }
  }
}

// How many of the first `size` spans are as long as their cues need.
spec fn cured(size: Int, spans: [Span], needs: [Int]) -> Int {
  require 0 <= size <= spans.size and size <= needs.size

  range_list(0, size).count(at => spans[at].length() >= needs[at])
}

// The rooms leave no silence out, so a safe rival has to keep within them too.
proof fn safe_spans_are_placed(
  spans: [Span],
  cues: [Cue],
  shots: [Time],
  rooms: [Span],
  standard: Standard,
) {
  spec gap = standard.gap_in_use()
  spec rate = standard.rate

  require end_in_order(cues)
    and are_safe(spans, cues, shots, standard)
    and are_rooms(rooms, cues, gap)
  require every at in 0..cues.size { is_whole(rooms[at], at, cues, shots, gap) }

  claim are_placed(spans, cues, rooms, gap, rate)
}

// When the film is free again after the first `size` spans.
spec fn free_after(size: Int, spans: [Span], gap: Time) -> Int {
  require 0 <= size <= spans.size
  claim every at in 0..size { spans[at].end + gap <= result }
  claim result == 0 or any at in 0..size { spans[at].end + gap == result }

  if size == 0 {
    0
  } else {
    max(free_after(size - 1, spans, gap), spans[size - 1].end + gap)
  }
}

// How many later cures are lost if the first `size` cues leave the film free from `free_from`.
spec fn cures_lost(size: Int, free_from: Int, stakes: [Stake], cues: [Cue], gap: Time) -> Int {
  require 0 <= size <= cues.size and stakes.size == cues.size

  if size == 0 { return 0 }
  (stake, end) = (stakes[size - 1], free_from - gap)
  (if end > stake.spare_until { 1 } else { 0 })
    + (if stake.is_contested and end > cues[size - 1].span.end { 1 } else { 0 })
}

// After any number of cues, the plans have cured as many as a rival has, once each is charged for
// the later cures that it has lost.
proof fn stays_ahead(
  size: Int,
  rival: [Span],
  spans: [Span],
  plans: [Plan],
  stakes: [Stake],
  cues: [Cue],
  rooms: [Span],
  needs: [Int],
  gap: Time,
  rate: Rate,
) {
  require 0 <= size <= cues.size and needs.size == cues.size and spans.size == cues.size
  require are_rooms(rooms, cues, gap) and are_placed(rival, cues, rooms, gap, rate)
  require start_early(plans, cues, rooms, gap, rate)
    and are_stakes(stakes, cues, rooms, needs, gap, rate)
  require every at in 0..cues.size {
    spare = longest(at, plans, cues, stakes[at].allowed(rooms[at]), gap, rate)
    cure = if needs[at] <= spare { needs[at] } else { 0 }
    spans[at].length() >= plans[at].length and plans[at].length == max(cues[at].span.length(), cure)
  }

  spec ours = free_before(size, plans)
  spec theirs = free_after(size, rival, gap)
  claim size == 0 or max(ours, theirs) <= rooms[size - 1].end + gap
  claim cured(size, spans, needs) - cures_lost(size, ours, stakes, cues, gap)
    >= cured(size, rival, needs) - cures_lost(size, theirs, stakes, cues, gap)

  if size > 0 {
    stays_ahead(size - 1, rival, spans, plans, stakes, cues, rooms, needs, gap, rate)
  }
}

// Carries the count over from times to characters, and from the cures to the final shares.
proof fn more_are_readable(
  size: Int,
  rival: [Span],
  cures: [Span],
  spans: [Span],
  counts: [Size],
  needs: [Int],
  standard: Standard,
) {
  require 0 <= size <= counts.size
  require rival.size == counts.size
    and cures.size == counts.size
    and spans.size == counts.size
    and needs.size == counts.size
  require every at in 0..counts.size {
    if is_enough(counts[at], rival[at].length(), standard) { rival[at].length() >= needs[at] }
  }

  require every at in 0..counts.size {
    if cures[at].length() >= needs[at] { is_enough(counts[at], spans[at].length(), standard) }
  }

  claim readable(size, rival, counts, standard) <= cured(size, rival, needs)
  claim cured(size, cures, needs) <= readable(size, spans, counts, standard)

  if size > 0 {
    more_are_readable(size - 1, rival, cures, spans, counts, needs, standard)
  }
}

// A cue only starts early if it ends as late as it can.
spec fn linger(spans: [Span], cues: [Cue], rooms: [Span], gap: Time, rate: Rate) -> Bool {
  spans.size == cues.size and rooms.size == cues.size and every at in 0..cues.size {
    spans[at].start == cues[at].span.start
      or spans[at].end == widest(cues[at].span, 0, rooms[at].end, rate).end
      or is_stopped(spans[at].end, at, spans, cues, gap)
  }
}

// Each cue has just the time that it needs, or else stays as it is.
spec fn are_cures(
  spans: [Span],
  cues: [Cue],
  rooms: [Span],
  needs: [Int],
  gap: Time,
  rate: Rate,
) -> Bool {
  are_placed(spans, cues, rooms, gap, rate)
    and linger(spans, cues, rooms, gap, rate)
    and needs.size == cues.size
    and every at in 0..cues.size {
      spans[at] == cues[at].span or spans[at].length() == needs[at]
    }
}

// The cures sit as late as they can, so no longer spans would leave more silence before a cue.
proof fn longer_spans_start_no_later(
  from: Int,
  spans: [Span],
  cures: [Span],
  cues: [Cue],
  rooms: [Span],
  gap: Time,
  rate: Rate,
) {
  require 0 <= from <= cues.size and are_rooms(rooms, cues, gap)
  require are_placed(spans, cues, rooms, gap, rate)
  require are_placed(cures, cues, rooms, gap, rate) and linger(cures, cues, rooms, gap, rate)
  require every at in 0..cues.size { spans[at].length() >= cures[at].length() }
  decreases cues.size - from
  claim every at in from..cues.size { spans[at].start <= cures[at].start }

  if from < cues.size {
    longer_spans_start_no_later(from + 1, spans, cures, cues, rooms, gap, rate)
  }
}

// Spans that are as long as the plans leave the film free no sooner than the plans do.
proof fn plans_end_first(
  size: Int,
  spans: [Span],
  plans: [Plan],
  cues: [Cue],
  rooms: [Span],
  gap: Time,
  rate: Rate,
) {
  require 0 <= size <= cues.size
    and start_early(plans, cues, rooms, gap, rate)
    and spans.size == cues.size
  require every at in 0..size {
    spans[at].end >= max(cues[at].span.end, plans[at].from + plans[at].length)
  }

  claim free_before(size, plans) <= free_after(size, spans, gap)

  if size > 0 {
    plans_end_first(size - 1, spans, plans, cues, rooms, gap, rate)
  }
}

// A rival that moves just this cue saves none of its characters.
spec fn gains_nothing(
  at: Int,
  rival: [Span],
  spans: [Span],
  cues: [Cue],
  rooms: [Span],
  needs: [Int],
  standard: Standard,
) -> Bool {
  require 0 <= at < cues.size and needs.size == cues.size

  if are_placed(rival, cues, rooms, standard.gap_in_use(), standard.rate)
      and differ_only_at(at, rival, spans) {
    spans[at].length() >= needs[at]
      or rival[at].length() < standard.least
      or (spans[at].length() >= standard.least
        and room_for(rival[at].length(), standard.speed)
          <= room_for(spans[at].length(), standard.speed))
  } else {
    true
  }
}
