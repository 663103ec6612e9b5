// Which cues their earliest start holds back. This reads the planner's workings, and nothing here
// feeds back into them.
part of sharing

// Returns the earliest start of each cue that would be better off if it alone had none, while the
// cues before it kept their cures.
pub fn holding_limits(
  cues: [Cue],
  counts: [Size],
  shots: [Time],
  standard: Standard,
) -> Map<Int, Time> {
  proved require are_in_film_order(cues) and are_sorted(shots) and counts.size == cues.size

  var limits = Map<Int, Time>()
  nested = Nesting(cues)
  for rank, is_held_back in are_held_back(nested.pick(cues), nested.pick(counts), shots, standard) {
    at = nested.outer[rank]
    if is_held_back { limits[at] = standard.earliest_start(cues[at]) }
  }

  limits
}

// Gives each cue its open room in place of the one that was cut back, and leaves the plans of the
// cues before it as they are.
fn are_held_back(cues: [Cue], counts: [Size], shots: [Time], standard: Standard) -> List<Bool> {
  proved require are_in_film_order(cues) and end_in_order(cues)
  proved require are_sorted(shots) and counts.size == cues.size

  (gap, rate) = (standard.gap_in_use(), standard.rate)
  open = room.rooms(cues, shots, gap)
  Workings { needs, cures, left, plans, .. } = work_out(cues, open, counts, standard)

  List.filled_by(cues.size, at => {
    for_cure = longest(at, cures.plans, cues, cures.stakes[at].allowed(open[at]), gap, rate)
    for_rest = longest(at, plans, cues, Span { ..open[at], end: left[at].end }, gap, rate)
    has = plans[at].length
    has < needs[at] and (needs[at] <= for_cure or has < useful_part(for_rest, standard))
  })
}
