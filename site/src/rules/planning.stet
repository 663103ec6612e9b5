// The steps by which the shares are worked out, among cues of which none is inside another. A
// cue's room is how far it could stretch, its plan is how long it will be, and its span is where
// that plan is then placed.
part of sharing

// All that's worked out on the way to the shares. holding.stet reads it too, so that its marks
// can't disagree with them.
data Workings {
  rooms: List<Span>,  // These are cut back to the earliest starts.
  needs: List<Int>,
  cures: Cures,
  left: List<Span>,   // What the cures leave of each room.
  plans: List<Plan>,  // These keep the cures, and give out the rest.
}

// The first round of sharing, in which a cue is either cured or left as it is.
data Cures { stakes: List<Stake>, plans: List<Plan>, spans: List<Span> }

// Plans the cures, and then gives the other cues what they can use of the silence that's left.
// `open` has the rooms as they would be with no earliest start.
fn work_out(cues: [Cue], take open: List<Span>, counts: [Size], standard: Standard) -> Workings {
  proved require are_rooms(open, cues, standard.gap_in_use()) and counts.size == cues.size

  (gap, rate) = (standard.gap_in_use(), standard.rate)
  rooms = not_too_early(open, cues, standard)
  needs = counts.map(count => standard.time_needed(count))
  cures = find_cures(cues, rooms, needs, gap, rate)
  left = room.cut_short(rooms, cures.spans, cues, gap)
  plans = plan_rest(cues, left, needs, standard)
  Workings { rooms, needs, cures, left, plans }
}

// Places the plans, which gives each cue its share.
fn place_shares(cues: [Cue], workings: Workings, standard: Standard) -> List<Span> {
  spec rooms = workings.rooms
  spec needs = workings.needs
  spec cure_spans = workings.cures.spans
  proved require are_rooms(rooms, cues, standard.gap_in_use()) and needs.size == cues.size
  proved require are_cures(cure_spans, cues, rooms, needs, standard.gap_in_use(), standard.rate)
  proved require is_rest_planned(workings, cues, standard)
  claim are_placed(result, cues, rooms, standard.gap_in_use(), standard.rate)
  claim every at in 0..cues.size { is_all_used(result[at], cues[at].span, needs[at], standard) }
  claim every at in 0..cues.size {
    if cure_spans[at].length() >= needs[at] { result[at].length() >= needs[at] }
  }

  claim every rival: List<Span> {
    every at in 0..cues.size {
      gains_nothing(at, rival, result, cues, rooms, needs, standard)
    }
  }

  (gap, rate) = (standard.gap_in_use(), standard.rate)
  spans = place(cues, workings.rooms, gap, rate, workings.plans)
  proof longer_spans_start_no_later(0, spans, cure_spans, cues, rooms, needs, gap, rate)
  prove every rival: List<Span> {
    every at in 0..cues.size {
      gains_nothing(at, rival, spans, cues, rooms, needs, standard)
    }
  } by {
    if are_placed(rival, cues, rooms, gap, rate) and differ_only_at(at, rival, spans) {
      // The rival has no more time on either side than the plan had.
      plans_end_first(at, rival, workings.plans, cues, rooms, gap, rate)
      prove rival[at].start >= workings.plans[at].from
      prove rival[at].end <= workings.left[at].end
    }
  }

  spans
}

// Cuts each room back to its cue's earliest start. A cue that's already past that stays there.
fn not_too_early(take rooms: List<Span>, cues: [Cue], standard: Standard) -> List<Span> {
  proved require are_around(rooms, cues)
  claim are_cut_back(result, old rooms, cues, standard)

  if standard.most_early is none { return rooms }
  List.filled_by(cues.size, at => {
    earliest = min(standard.earliest_start(cues[at]), cues[at].span.start)
    Span { ..rooms[at], start: max(rooms[at].start, earliest) }
  })
}

// Taking each cure as it comes makes the most, so long as it costs no more than one later cure.
fn find_cures(cues: [Cue], rooms: [Span], needs: [Int], gap: Time, rate: Rate) -> Cures {
  proved require are_rooms(rooms, cues, gap) and needs.size == cues.size
  claim are_cures(result.spans, cues, rooms, needs, gap, rate)
  claim every rival: List<Span> {
    if are_placed(rival, cues, rooms, gap, rate) {
      cured(cues.size, rival, needs) <= cured(cues.size, result.spans, needs)
    }
  }

  stakes = look_ahead(cues, rooms, needs, gap, rate)
  plans = plan_cures(cues, rooms, stakes, needs, gap, rate)
  spans = place(cues, rooms, gap, rate, plans)
  prove every rival: List<Span> {
    if are_placed(rival, cues, rooms, gap, rate) {
      cured(cues.size, rival, needs) <= cured(cues.size, spans, needs)
    }
  } by {
    stays_ahead(cues.size, rival, spans, plans, stakes, cues, rooms, needs, gap, rate)
  }

  Cures { stakes, plans, spans }
}

fn plan_cures(
  cues: [Cue],
  rooms: [Span],
  stakes: [Stake],
  needs: [Int],
  gap: Time,
  rate: Rate,
) -> List<Plan> {
  proved require are_rooms(rooms, cues, gap) and needs.size == cues.size
  proved require are_stakes(stakes, cues, rooms, needs, gap, rate)
  claim are_possible(result, cues, rooms, gap, rate)
  claim take_each_cure(result, stakes, cues, rooms, needs, gap, rate)

  allowed = List.filled_by(cues.size, at => stakes[at].allowed(rooms[at]))
  plan(cues, allowed, gap, rate, (at, spare) => if needs[at] <= spare { needs[at] } else { 0 })
}

// What a cue's lingering would cost those after it. Going past `spare_until` costs one cure. If it
// `is_contested`, a cue that ends with it could be cured by then, so lingering at all costs
// another.
data Stake { spare_until: Time, is_contested: Bool }

// Returns the part of a cue's room in which its cure wouldn't cost two others.
fn Stake.allowed(self, whole: Span) -> Span {
  if @is_contested { Span { ..whole, end: @spare_until } } else { whole }
}

// Goes backward through the film, and works out each cue's stake from the next one's.
fn look_ahead(cues: [Cue], rooms: [Span], needs: [Int], gap: Time, rate: Rate) -> List<Stake> {
  proved require are_rooms(rooms, cues, gap) and needs.size == cues.size
  claim are_stakes(result, cues, rooms, needs, gap, rate)

  var stakes = rooms.map(whole => Stake { spare_until: whole.end, is_contested: false })
  for at in reverse 1..cues.size {
    invariant every other in 0..cues.size {
      cues[other].span.end <= stakes[other].spare_until <= rooms[other].end
    }

    invariant every later in at..cues.size {
      stakes[later - 1] == stake_before(later, stakes[later], cues, rooms, needs[later], gap, rate)
    }

    stakes[at - 1] = stake_before(at, stakes[at], cues, rooms, needs[at], gap, rate)
  }

  stakes
}

fn stake_before(
  at: Int,
  stake: Stake,
  cues: [Cue],
  rooms: [Span],
  need: Int,
  gap: Time,
  rate: Rate,
) -> Stake {
  (previous, own) = (cues[at - 1].span, cues[at].span)
  spare = widest(own, rooms[at].start, stake.spare_until, rate)
  if previous.end == own.end {
    would_linger = own.length() < need <= spare.end - own.start
    return Stake {
      spare_until: min(stake.spare_until, rooms[at - 1].end),
      is_contested: stake.is_contested or would_linger,
    }
  }

  // This cue's cure is only worth keeping time for if it costs no other.
  end = if stake.is_contested { own.end } else { spare.end }
  is_curable = own.length() < need <= end - spare.start
  wanted_from = if is_curable { start_by(end - need, own, rate) } else { own.start }
  Stake {
    spare_until: (wanted_from - gap).clamp(previous.end, rooms[at - 1].end),
    is_contested: false,
  }
}

// A cue gets all that it needs if it can, and otherwise as much as is of use to it.
fn plan_rest(cues: [Cue], left: [Span], needs: [Int], standard: Standard) -> List<Plan> {
  proved require are_around(left, cues) and needs.size == cues.size

  plan(cues, left, standard.gap_in_use(), standard.rate, (at, spare) => {
    if needs[at] <= spare { needs[at] } else { useful_part(spare, standard) }
  })
}

// Time that's too short for one more character is no use to a cue, but may be to its neighbor. Nor
// is any that leaves it under the least time on screen.
fn useful_part(time: Time, standard: Standard) -> Int {
  claim result <= time
  claim every less: Time {
    every more: Time {
      if less < result <= more { is_of_more_use(more, less, standard) }
    }
  }

  claim every less: Time {
    every more: Time {
      if result <= less and more <= time { not is_of_more_use(more, less, standard) }
    }
  }

  if time < standard.least { 0 } else { standard.time_needed(time * standard.speed / 1000) }
}

// How long a cue is to be, the earliest that it could start, and when the film is then free again.
data Plan { from: Time, length: Time, free_from: Int }

// Goes forward through the film, and starts each cue as early as it can, which leaves the most for
// the next. `choose` is given a cue's place and the longest that it could be, and says how long it
// should be. Of cues that end together, the first that has to linger takes the silence.
fn plan(
  cues: [Cue],
  rooms: [Span],
  gap: Time,
  rate: Rate,
  choose: fn(Int, Time) -> Int,
) -> List<Plan> {
  proved require are_around(rooms, cues)
  proved require every at in 0..cues.size {
    every spare: Time { choose(at, spare) <= spare }
  }

  claim are_possible(result, cues, rooms, gap, rate)
  claim every at in 0..cues.size {
    spare = longest(at, result, cues, rooms[at], gap, rate)
    result[at].length == max(cues[at].span.length(), choose(at, spare))
  }

  var plans = List<Plan>()
  for at, cue in cues {
    free_from = free_before(at, plans)
    spare = within_reach(cue.span, rooms[at], free_from, gap, rate)
    length = max(cue.span.length(), choose(at, spare.length()))
    end = end_from(spare.start + length, cue.span, rate)
    plans.push(Plan { from: spare.start, length, free_from: max(free_from, end + gap) })
  }

  plans
}

fn free_before(at: Int, plans: [Plan]) -> Int {
  require 0 <= at <= plans.size

  if at == 0 { 0 } else { plans[at - 1].free_from }
}

// The longest that a cue could be in `allowed`, after the plans before it.
fn longest(at: Int, plans: [Plan], cues: [Cue], allowed: Span, gap: Time, rate: Rate) -> Time {
  require 0 <= at < cues.size and at < plans.size

  within_reach(cues[at].span, allowed, free_before(at, plans), gap, rate).length()
}

// Returns the part of its room that a cue can reach, if the film is only free from `free_from`.
fn within_reach(own: Span, whole: Span, free_from: Int, gap: Time, rate: Rate) -> Span {
  is_taken = free_from > own.end + gap
  widest(own, max(whole.start, free_from), if is_taken { own.end } else { whole.end }, rate)
}

// Goes backward through the film, and gives each cue its length. A cue lingers if it can, and only
// starts early for the rest, since a line that comes before its speaker gives the moment away.
fn place(cues: [Cue], rooms: [Span], gap: Time, rate: Rate, plans: [Plan]) -> List<Span> {
  proved require are_rooms(rooms, cues, gap) and are_possible(plans, cues, rooms, gap, rate)
  claim are_placed(result, cues, rooms, gap, rate)
  claim every at in 0..cues.size {
    lingers(at, plans[at].length, result, cues, rooms, gap, rate)
  }

  claim every at in 0..cues.size { is_tight(result[at], cues[at].span, plans[at].length, rate) }
  claim every at in 0..cues.size {
    result[at].length() >= plans[at].length and result[at].start >= plans[at].from
  }

  var spans = cues.map(cue => cue.span), free_until: Int = last_time
  spec var untils = List.filled(cues.size, free_until)
  for at, cue in reverse cues {
    invariant free_until == if at == cues.size { last_time } else { untils[at] }
    invariant every done in at..cues.size {
      is_set(done, spans, untils, plans, cues, rooms, gap, rate)
    }

    proof if at + 1 < cues.size {
      leaves_enough(at, spans, untils, plans, cues, rooms, gap, rate)
    }

    if spans.get(at + 1) is some(next) and next.end > cue.span.end { free_until = next.start - gap }
    spans[at] = settle(cue.span, plans[at], min(free_until, rooms[at].end), rate)
    spec untils[at] = free_until
  }

  prove every at in 0..cues.size { is_free_until(untils[at], at, spans, cues, gap) } by {
    set_spans_are_clear(at, spans, untils, plans, cues, rooms, gap, rate)
  }

  spans
}

// Returns the span that gives a cue its plan's length and ends by `until`, starting as late as it
// can.
fn settle(own: Span, plan: Plan, until: Int, rate: Rate) -> Span {
  proved require can_start_at(plan.from, own, rate) and own.length() <= plan.length
  proved require until <= last_time and plan.from + plan.length <= last_time
  proved require end_from(plan.from + plan.length, own, rate) <= max(own.end, until)
  claim is_settled(result, own, plan, until, rate)
  claim never panics

  start = start_by(widest(own, own.start, until, rate).end - plan.length, own, rate)

  // Going back to a frame may have won so much that the cue needn't linger as long.
  Span { start, end: end_from(start + plan.length, own, rate) }
}
