// How far each cue could stretch if no other cue did.
import ./cue { Cue, are_in_film_order, end_in_order }
import ./span { Span, Time, last_time }

pub spec fn are_sorted(shots: [Time]) -> Bool {
  every at in 1..shots.size { shots[at - 1] <= shots[at] }
}

// A cue may grow right up to a shot change, but one that was outside it stays outside.
pub spec fn crosses_no_shot(before: Span, after: Span, shots: [Time]) -> Bool {
  every shot in shots {
    if after.start < shot < after.end { before.start < shot < before.end }
  }
}

// Returns each cue's span with the silence on both sides, up to a shot change or to `gap` short of
// another cue. Two neighbors' rooms share the silence between them.
pub fn rooms(cues: [Cue], shots: [Time], gap: Time) -> List<Span> {
  proved require are_in_film_order(cues) and end_in_order(cues) and are_sorted(shots)
  claim result.size == cues.size
  claim every at in 0..cues.size { is_room(result[at], at, cues, shots, gap) }
  claim every at in 0..cues.size { is_whole(result[at], at, cues, shots, gap) }

  var found = List<Span>(), free_from = 0
  for at, cue in cues {
    invariant every done in 0..at { cues[done].span.end + gap <= free_from }
    invariant free_from == 0 or any done in 0..at { cues[done].span.end + gap == free_from }

    (start, end) = (cue.span.start, cue.span.end)
    free_until = if cues.get(at + 1) is some(next) { next.span.start - gap } else { last_time }
    found.push(Span {
      start: min(start, max(free_from, shot_at_or_before(start, shots))),
      end: max(end, min(free_until, shot_at_or_after(end, shots))),
    })

    free_from = end + gap
  }

  found
}

pub spec fn is_room(room: Span, at: Int, cues: [Cue], shots: [Time], gap: Time) -> Bool {
  require 0 <= at < cues.size

  span = cues[at].span
  clears_next =
    room.end == span.end or at + 1 == cues.size or room.end + gap <= cues[at + 1].span.start
  room.covers(span)
    and crosses_no_shot(span, room, shots)
    and clears_next
    and every earlier in 0..at {
      room.start == span.start or cues[earlier].span.end + gap <= room.start
    }
}

// The room leaves no silence out: on each side, something stops it from going further.
pub spec fn is_whole(room: Span, at: Int, cues: [Cue], shots: [Time], gap: Time) -> Bool {
  require 0 <= at < cues.size

  span = cues[at].span
  is_stopped_before = room.start == 0
    or (any shot in shots { room.start <= shot <= span.start })
    or any earlier in 0..at { room.start <= cues[earlier].span.end + gap }
  is_stopped_after = room.end == last_time
    or (any shot in shots { span.end <= shot <= room.end })
    or (at + 1 < cues.size and cues[at + 1].span.start <= room.end + gap)

  is_stopped_before and is_stopped_after
}

fn shot_at_or_before(time: Time, shots: [Time]) -> Time {
  proved require are_sorted(shots)
  claim every shot in shots { shot > time or shot <= result }
  claim result <= time and (result == 0 or shots.has(result))

  passed = shots.partition_point(shot => shot <= time)
  if passed == 0 { 0 } else { shots[passed - 1] }
}

fn shot_at_or_after(time: Time, shots: [Time]) -> Time {
  proved require are_sorted(shots)
  claim every shot in shots { shot < time or shot >= result }
  claim result >= time and (result == last_time or shots.has(result))

  shots.get(shots.partition_point(shot => shot < time)) else last_time
}
