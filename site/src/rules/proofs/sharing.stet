// Why the shares of silence cure as many cues as any safe ones could, and leave none of it idle.
part of sharing

// Each room covers its cue, and keeps clear of the cues on either side.
spec fn are_rooms(rooms: [Span], cues: [Cue], gap: Time) -> Bool {
  are_in_film_order(cues)
    and end_in_order(cues)
    and are_around(rooms, cues)
    and every at in 0..cues.size - 1 {
      (own, next) = (cues[at].span, cues[at + 1].span)
      is_clear = if own.end == next.end {
        // A shot change may be on the edge of the first, and before the second begins.
        rooms[at].end == rooms[at + 1].end or rooms[at].end == own.end
      } else {
        rooms[at].end == own.end or rooms[at].end + gap <= next.start
      }

      is_clear and (rooms[at + 1].start == next.start or own.end + gap <= rooms[at + 1].start)
    }
}

// Each room is the open one, but for any of it that's before its cue's earliest start.
spec fn are_cut_back(rooms: [Span], open: [Span], cues: [Cue], standard: Standard) -> Bool {
  rooms.size == cues.size and open.size == cues.size and every at in 0..cues.size {
    earliest = min(standard.earliest_start(cues[at]), cues[at].span.start)
    rooms[at].start == max(open[at].start, earliest) and rooms[at].end == open[at].end
  }
}

// Each cue has grown within its room, and none has run into a later one.
spec fn are_placed(spans: [Span], cues: [Cue], rooms: [Span], gap: Time, rate: Rate) -> Bool {
  spans.size == cues.size
    and rooms.size == cues.size
    and (every at in 0..cues.size {
      rooms[at].covers(spans[at]) and lands_on_frames(spans[at], cues[at].span, rate)
    })
    and every at in 0..cues.size { clears_the_rest(spans[at].end, at, spans, cues, gap) }
}

// Each plan starts as soon as its room and the plans before it allow.
spec fn start_early(plans: [Plan], cues: [Cue], rooms: [Span], gap: Time, rate: Rate) -> Bool {
  plans.size == cues.size and rooms.size == cues.size and every at in 0..cues.size {
    (own, free_from) = (cues[at].span, free_before(at, plans))
    plans[at].from == within_reach(own, rooms[at], free_from, gap, rate).start
      and plans[at].from + plans[at].length <= last_time
      and plans[at].free_from
        == max(free_from, end_from(plans[at].from + plans[at].length, own, rate) + gap)
  }
}

// Each plan fits in what the earlier ones leave of its room.
spec fn are_possible(plans: [Plan], cues: [Cue], rooms: [Span], gap: Time, rate: Rate) -> Bool {
  start_early(plans, cues, rooms, gap, rate) and every at in 0..cues.size {
    cues[at].span.length() <= plans[at].length <= longest(at, plans, cues, rooms[at], gap, rate)
      and plans[at].free_from <= rooms[at].end + gap
  }
}

// The last cue has nothing at stake, and each other's stake follows from the next one's.
spec fn are_stakes(
  stakes: [Stake],
  cues: [Cue],
  rooms: [Span],
  needs: [Int],
  gap: Time,
  rate: Rate,
) -> Bool {
  require rooms.size == cues.size and needs.size == cues.size

  stakes.size == cues.size and every at in 0..cues.size {
    cues[at].span.end <= stakes[at].spare_until <= rooms[at].end
      and stakes[at]
        == if at + 1 == cues.size {
          Stake { spare_until: rooms[at].end, is_contested: false }
        } else {
          stake_before(at + 1, stakes[at + 1], cues, rooms, needs[at + 1], gap, rate)
        }
  }
}

// Each plan cures its cue if its stake allows that, and otherwise leaves it as it is.
spec fn take_each_cure(
  plans: [Plan],
  stakes: [Stake],
  cues: [Cue],
  rooms: [Span],
  needs: [Int],
  gap: Time,
  rate: Rate,
) -> Bool {
  require plans.size == cues.size and stakes.size == cues.size
  require rooms.size == cues.size and needs.size == cues.size

  every at in 0..cues.size {
    spare = longest(at, plans, cues, stakes[at].allowed(rooms[at]), gap, rate)
    plans[at].length == max(cues[at].span.length(), if needs[at] <= spare { needs[at] } else { 0 })
  }
}

// How many of the first `size` spans are as long as their cues need.
spec fn cured(size: Int, spans: [Span], needs: [Int]) -> Int {
  require 0 <= size <= spans.size and size <= needs.size

  range_list(0, size).count(at => spans[at].length() >= needs[at])
}

// The rooms leave no silence out, so a safe rival has to keep within them too.
proof fn safe_spans_are_placed(
  spans: [Span],
  cues: [Cue],
  shots: [Time],
  open: [Span],
  rooms: [Span],
  standard: Standard,
) {
  spec gap = standard.gap_in_use()
  spec rate = standard.rate

  require end_in_order(cues)
    and are_safe(spans, cues, shots, standard)
    and are_rooms(rooms, cues, gap)
  require every at in 0..cues.size { is_whole(open[at], at, cues, shots, gap) }
  require are_cut_back(rooms, open, cues, standard)

  claim are_placed(spans, cues, rooms, gap, rate)
}

// When the film is free again after the first `size` spans.
spec fn free_after(size: Int, spans: [Span], gap: Time) -> Int {
  require 0 <= size <= spans.size
  claim every at in 0..size { spans[at].end + gap <= result }
  claim result == 0 or any at in 0..size { spans[at].end + gap == result }

  if size == 0 {
    0
  } else {
    max(free_after(size - 1, spans, gap), spans[size - 1].end + gap)
  }
}

// How many later cures are lost if the first `size` cues leave the film free from `free_from`.
spec fn cures_lost(size: Int, free_from: Int, stakes: [Stake], cues: [Cue], gap: Time) -> Int {
  require 0 <= size <= cues.size and stakes.size == cues.size

  if size == 0 { return 0 }
  (stake, end) = (stakes[size - 1], free_from - gap)
  (if end > stake.spare_until { 1 } else { 0 })
    + (if stake.is_contested and end > cues[size - 1].span.end { 1 } else { 0 })
}

// After any number of cues, the plans have cured as many as a rival has, once each is charged for
// the later cures that it has lost.
proof fn stays_ahead(
  size: Int,
  rival: [Span],
  spans: [Span],
  plans: [Plan],
  stakes: [Stake],
  cues: [Cue],
  rooms: [Span],
  needs: [Int],
  gap: Time,
  rate: Rate,
) {
  require 0 <= size <= cues.size and needs.size == cues.size and spans.size == cues.size
  require are_rooms(rooms, cues, gap) and are_placed(rival, cues, rooms, gap, rate)
  require start_early(plans, cues, rooms, gap, rate)
    and are_stakes(stakes, cues, rooms, needs, gap, rate)
  require take_each_cure(plans, stakes, cues, rooms, needs, gap, rate)
  require every at in 0..cues.size { spans[at].length() >= plans[at].length }

  spec ours = free_before(size, plans)
  spec theirs = free_after(size, rival, gap)
  claim size == 0 or max(ours, theirs) <= rooms[size - 1].end + gap
  claim cured(size, spans, needs) - cures_lost(size, ours, stakes, cues, gap)
    >= cured(size, rival, needs) - cures_lost(size, theirs, stakes, cues, gap)

  if size > 0 {
    stays_ahead(size - 1, rival, spans, plans, stakes, cues, rooms, needs, gap, rate)

    // Each side's lead changes by what this cue gains, less the later cures that it loses.
    at = size - 1
    our_loss = cures_lost(size, ours, stakes, cues, gap)
      - cures_lost(at, free_before(at, plans), stakes, cues, gap)
    their_loss = cures_lost(size, theirs, stakes, cues, gap)
      - cures_lost(at, free_after(at, rival, gap), stakes, cues, gap)
    prove max(ours, theirs) <= rooms[at].end + gap
    prove Int(plans[at].length >= needs[at]) - our_loss
      >= Int(rival[at].length() >= needs[at]) - their_loss
  }
}

// Carries the count over from times to characters, and from the cures to the final shares.
proof fn more_are_readable(
  size: Int,
  rival: [Span],
  cure_spans: [Span],
  spans: [Span],
  counts: [Size],
  needs: [Int],
  standard: Standard,
) {
  require 0 <= size <= counts.size
  require rival.size == counts.size
    and cure_spans.size == counts.size
    and spans.size == counts.size
    and needs.size == counts.size
  require every at in 0..counts.size {
    if is_enough(counts[at], rival[at].length(), standard) { rival[at].length() >= needs[at] }
  }

  require every at in 0..counts.size {
    if cure_spans[at].length() >= needs[at] { is_enough(counts[at], spans[at].length(), standard) }
  }

  claim readable(size, rival, counts, standard) <= cured(size, rival, needs)
  claim cured(size, cure_spans, needs) <= readable(size, spans, counts, standard)

  if size > 0 {
    more_are_readable(size - 1, rival, cure_spans, spans, counts, needs, standard)
  }
}

// The cue couldn't start any later, and still be this long.
spec fn lingers(
  at: Int,
  length: Int,
  spans: [Span],
  cues: [Cue],
  rooms: [Span],
  gap: Time,
  rate: Rate,
) -> Bool {
  require 0 <= at < cues.size and spans.size == cues.size and rooms.size == cues.size

  every other: Span {
    if lands_on_frames(other, cues[at].span, rate)
        and other.length() >= length
        and other.end <= rooms[at].end
        and clears_the_rest(other.end, at, spans, cues, gap) {
      other.start <= spans[at].start
    }
  }
}

// No part of the span would be this long.
spec fn is_tight(span: Span, own: Span, length: Int, rate: Rate) -> Bool {
  every less: Span {
    if is_part_of(less, span, own, rate) { less.length() < length }
  }
}

// The span has its plan's length and no more than it must, and ends by `until`. No other that did
// would start later.
spec fn is_settled(span: Span, own: Span, plan: Plan, until: Int, rate: Rate) -> Bool {
  lands_on_frames(span, own, rate)
    and plan.from <= span.start
    and span.end <= max(own.end, until)
    and span.length() >= plan.length
    and (span.end == own.end or span.start + plan.length > own.end)
    and is_tight(span, own, plan.length, rate)
    and every other: Span {
      if lands_on_frames(other, own, rate)
          and other.length() >= plan.length
          and other.end <= max(own.end, until) {
        other.start <= span.start
      }
    }
}

// The cue has been settled in what the next ones leave it, which is all up to its place in
// `untils`.
spec fn is_set(
  at: Int,
  spans: [Span],
  untils: [Int],
  plans: [Plan],
  cues: [Cue],
  rooms: [Span],
  gap: Time,
  rate: Rate,
) -> Bool {
  require 0 <= at < cues.size and spans.size == cues.size and untils.size == cues.size
  require plans.size == cues.size and rooms.size == cues.size

  own = cues[at].span
  until = if at + 1 == cues.size {
    last_time
  } else if spans[at + 1].end > own.end {
    spans[at + 1].start - gap
  } else {
    untils[at + 1]
  }

  untils[at] == until
    and plans[at].free_from <= max(own.end, until) + gap
    and is_settled(spans[at], own, plans[at], min(until, rooms[at].end), rate)
}

// However late the next cue has been settled, it leaves this one's plan enough time.
proof fn leaves_enough(
  at: Int,
  spans: [Span],
  untils: [Int],
  plans: [Plan],
  cues: [Cue],
  rooms: [Span],
  gap: Time,
  rate: Rate,
) {
  require 0 <= at < cues.size - 1 and spans.size == cues.size and untils.size == cues.size
  require are_rooms(rooms, cues, gap) and are_possible(plans, cues, rooms, gap, rate)
  require is_set(at + 1, spans, untils, plans, cues, rooms, gap, rate)

  spec end = cues[at].span.end
  spec until = if spans[at + 1].end > end { spans[at + 1].start - gap } else { untils[at + 1] }
  claim plans[at].free_from <= max(end, until) + gap
}

// Keeping clear of the next cue that outlasts it keeps a cue clear of all the rest.
proof fn set_spans_are_clear(
  at: Int,
  spans: [Span],
  untils: [Int],
  plans: [Plan],
  cues: [Cue],
  rooms: [Span],
  gap: Time,
  rate: Rate,
) {
  require 0 <= at < cues.size and spans.size == cues.size and untils.size == cues.size
  require are_rooms(rooms, cues, gap) and are_possible(plans, cues, rooms, gap, rate)
  require every done in 0..cues.size { is_set(done, spans, untils, plans, cues, rooms, gap, rate) }
  decreases cues.size - at
  claim is_free_until(untils[at], at, spans, cues, gap)
  claim every later in at..cues.size { spans[at].start <= spans[later].start }

  if at + 1 < cues.size {
    set_spans_are_clear(at + 1, spans, untils, plans, cues, rooms, gap, rate)
  }
}

// No part of the span would meet the cue's need, or be of as much use to one that the span doesn't.
spec fn is_all_used(span: Span, own: Span, need: Int, standard: Standard) -> Bool {
  every less: Span {
    if is_part_of(less, span, own, standard.rate) {
      less.length() < need
        and (span.length() >= need or is_of_more_use(span.length(), less.length(), standard))
    }
  }
}

// Each cue is cured, and starts as late as it can, or else stays as it is.
spec fn are_cures(
  spans: [Span],
  cues: [Cue],
  rooms: [Span],
  needs: [Int],
  gap: Time,
  rate: Rate,
) -> Bool {
  are_placed(spans, cues, rooms, gap, rate)
    and needs.size == cues.size
    and every at in 0..cues.size {
      spans[at] == cues[at].span
        or (cues[at].span.length() < needs[at] <= spans[at].length()
          and lingers(at, needs[at], spans, cues, rooms, gap, rate))
    }
}

// The last plans are those for what the cures leave of each room.
spec fn is_rest_planned(workings: Workings, cues: [Cue], standard: Standard) -> Bool {
  require end_in_order(cues) and are_around(workings.rooms, cues)
  require room.are_grown(workings.cures.spans, cues) and workings.needs.size == cues.size

  (rooms, left, gap) = (workings.rooms, workings.left, standard.gap_in_use())
  room.cut_short(rooms, workings.cures.spans, cues, gap) returns _
    and identical(left, room.cut_short(rooms, workings.cures.spans, cues, gap))
    and plan_rest(cues, left, workings.needs, standard) returns _
    and identical(workings.plans, plan_rest(cues, left, workings.needs, standard))
}

// The cures sit as late as they can, so no spans that keep them would leave more silence before a
// cue.
proof fn longer_spans_start_no_later(
  from: Int,
  spans: [Span],
  cure_spans: [Span],
  cues: [Cue],
  rooms: [Span],
  needs: [Int],
  gap: Time,
  rate: Rate,
) {
  require 0 <= from <= cues.size and are_rooms(rooms, cues, gap)
  require are_placed(spans, cues, rooms, gap, rate)
  require are_cures(cure_spans, cues, rooms, needs, gap, rate)
  require every at in 0..cues.size {
    if cure_spans[at].length() >= needs[at] { spans[at].length() >= needs[at] }
  }

  decreases cues.size - from
  claim every at in from..cues.size { spans[at].start <= cure_spans[at].start }

  if from < cues.size {
    longer_spans_start_no_later(from + 1, spans, cure_spans, cues, rooms, needs, gap, rate)
    prove clears_the_rest(spans[from].end, from, cure_spans, cues, gap)
  }
}

// Spans that are as long as the plans leave the film free no sooner than the plans do.
proof fn plans_end_first(
  size: Int,
  spans: [Span],
  plans: [Plan],
  cues: [Cue],
  rooms: [Span],
  gap: Time,
  rate: Rate,
) {
  require 0 <= size <= cues.size
    and start_early(plans, cues, rooms, gap, rate)
    and spans.size == cues.size
  require every at in 0..size {
    can_end_at(spans[at].end, cues[at].span, rate)
      and spans[at].end >= plans[at].from + plans[at].length
  }

  claim free_before(size, plans) <= free_after(size, spans, gap)

  if size > 0 {
    plans_end_first(size - 1, spans, plans, cues, rooms, gap, rate)
  }
}

// A rival that moves just this cue saves none of its characters.
spec fn gains_nothing(
  at: Int,
  rival: [Span],
  spans: [Span],
  cues: [Cue],
  rooms: [Span],
  needs: [Int],
  standard: Standard,
) -> Bool {
  require 0 <= at < cues.size and needs.size == cues.size

  if are_placed(rival, cues, rooms, standard.gap_in_use(), standard.rate)
      and differ_only_at(at, rival, spans) {
    spans[at].length() >= needs[at]
      or (rival[at].length() < needs[at]
        and not is_of_more_use(rival[at].length(), spans[at].length(), standard))
  } else {
    true
  }
}
