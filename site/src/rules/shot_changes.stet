// Which shot changes stop a stretch, including those that are on a cue's edge.
import ./span { Span, Time, last_time }

// How far inside a cue a shot change may be, and still count as on its edge.
const edge_depth = 20

pub spec fn are_sorted(shots: [Time]) -> Bool {
  every at in 1..shots.size { shots[at - 1] <= shots[at] }
}

// A shot change that's inside a cue, within 20 ms of an edge, counts as on that edge.
pub spec fn is_on_edge(shot: Time, edge: Time, span: Span) -> Bool {
  shot == edge or (span.start < shot < span.end and -20 <= shot - edge <= 20)
}

// A cue may grow right up to a shot change, but one that was outside it stays outside, and an edge
// that has one on it doesn't move.
pub spec fn crosses_no_shot(before: Span, after: Span, shots: [Time]) -> Bool {
  every shot in shots {
    (if after.start < shot < after.end { before.start < shot < before.end })
      and (if is_on_edge(shot, before.start, before) { after.start == before.start })
      and if is_on_edge(shot, before.end, before) { after.end == before.end }
  }
}

// A shot change that's no later than this is before the cue, or on its in time.
pub fn inner_start(span: Span) -> Time { min(span.start + edge_depth, span.end - 1) }

// One that's no earlier than this is after the cue, or on its out time.
pub fn inner_end(span: Span) -> Time { max(span.end - edge_depth, span.start + 1) }

// Returns the latest that the shot changes let a cue end.
pub fn latest_end(own: Span, shots: [Time]) -> Time {
  proved require are_sorted(shots)

  max(own.end, shot_at_or_after(inner_end(own), shots))
}

pub fn shot_at_or_before(time: Time, shots: [Time]) -> Time {
  proved require are_sorted(shots)
  claim every shot in shots { shot > time or shot <= result }
  claim result <= time and (result == 0 or shots.has(result))

  passed = shots.partition_point(shot => shot <= time)
  if passed == 0 { 0 } else { shots[passed - 1] }
}

fn shot_at_or_after(time: Time, shots: [Time]) -> Time {
  proved require are_sorted(shots)
  claim every shot in shots { shot < time or shot >= result }
  claim result >= time and (result == last_time or shots.has(result))

  shots.get(shots.partition_point(shot => shot < time)) else last_time
}
