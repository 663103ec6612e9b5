// Shares out the silence between cues, so that no moment of it is offered twice.
//
// Silence goes first to the cues that it can cure, and cures as many as possible. What's left goes
// to those that need rewriting anyway, in film order, so that they lose fewer characters.
//
// This file says what's promised of the shares, and planning.stet says how they're found.
import ./characters
import ./cue { Cue, are_in_film_order, end_in_order }
import ./frames { Rate }
import ./landing { can_end_at, can_start_at, end_from, lands_on_frames, start_by, widest }
import ./nesting { Nesting }
import ./room { are_around, clears_the_rest, is_free_until, is_room, is_stopped, is_whole }
import ./safety { are_safe, differ_only_at, keep_apart }
import ./shot_changes { are_sorted, crosses_no_shot }
import ./span { Span, Time, last_time }
import ./standard { Standard, is_enough, is_gain, is_of_more_use }

part holding
part planning
part proofs/outer_cues
part proofs/sharing

// How many of the first `size` cues would have all the time that they need in these spans.
pub spec fn readable(size: Int, spans: [Span], counts: [Size], standard: Standard) -> Int {
  require 0 <= size <= spans.size and size <= counts.size

  range_list(0, size).count(at => is_enough(counts[at], spans[at].length(), standard))
}

// No safe way of sharing the silence would let more cues be read in time.
pub spec fn cure_the_most(
  spans: [Span],
  cues: [Cue],
  counts: [Size],
  shots: [Time],
  standard: Standard,
) -> Bool {
  size = cues.size
  spans.size == size and counts.size == size and every rival: List<Span> {
    if are_safe(rival, cues, shots, standard) {
      readable(size, rival, counts, standard) <= readable(size, spans, counts, standard)
    }
  }
}

// No time moves further than it needs to: a cue that borrowed any less would be worse off. So one
// that can't reach the least time on screen borrows nothing.
pub spec fn waste_nothing(spans: [Span], cues: [Cue], counts: [Size], standard: Standard) -> Bool {
  spans.size == cues.size and counts.size == cues.size and every at in 0..cues.size {
    every less: Span {
      if is_part_of(less, spans[at], cues[at].span, standard.rate) {
        is_gain(counts[at], less.length(), spans[at].length(), standard)
      }
    }
  }
}

// A stretch from `own` to `less` would land on frames, and stop short of `span`.
pub spec fn is_part_of(less: Span, span: Span, own: Span, rate: Rate) -> Bool {
  lands_on_frames(less, own, rate) and span.covers(less) and less != span
}

// A cue that must lose characters couldn't keep one more, and one that must be retimed couldn't
// reach the least time on screen, unless it took from another's share.
pub spec fn cut_the_fewest(
  spans: [Span],
  cues: [Cue],
  counts: [Size],
  shots: [Time],
  standard: Standard,
) -> Bool {
  size = cues.size
  spans.size == size and counts.size == size and every rival: List<Span> {
    every at in 0..size {
      if are_safe(rival, cues, shots, standard) and differ_only_at(at, rival, spans) {
        not is_gain(counts[at], spans[at].length(), rival[at].length(), standard)
      }
    }
  }
}

// Returns the span that each cue is offered. One that reads in time is offered the span that it
// has.
pub fn offers(cues: [Cue], shots: [Time], standard: Standard) -> List<Span> {
  proved require are_in_film_order(cues) and are_sorted(shots)
  claim are_safe(result, cues, shots, standard)

  offers_by_count(cues, counts_of(cues), shots, standard)
}

pub fn counts_of(cues: [Cue]) -> List<Size> {
  claim result.size == cues.size
  claim every at in 0..cues.size { result[at] == characters.count(cues[at].words) }

  cues.map(cue => characters.count(cue.words))
}

// This is `offers`, for a caller that has already counted each cue's characters.
pub fn offers_by_count(
  cues: [Cue],
  counts: [Size],
  shots: [Time],
  standard: Standard,
) -> List<Span> {
  proved require are_in_film_order(cues) and are_sorted(shots) and counts.size == cues.size
  claim are_safe(result, cues, shots, standard)
  claim cure_the_most(result, cues, counts, shots, standard)
  claim cut_the_fewest(result, cues, counts, shots, standard)
  claim waste_nothing(result, cues, counts, standard)

  // Those are about calls that return. The exception is for a cue with petabytes of words.
  claim never panics except [reading.time_to_read]

  nested = Nesting(cues)
  shares = share(nested.pick(cues), nested.pick(counts), shots, standard)
  proof spread_is_safe(nested, shares, shots, standard)
  proof spread_is_generous(nested, shares, counts, shots, standard)
  nested.spread(shares)
}

// Shares the silence among cues of which none is inside another.
fn share(cues: [Cue], counts: [Size], shots: [Time], standard: Standard) -> List<Span> {
  proved require are_in_film_order(cues) and end_in_order(cues)
  proved require are_sorted(shots) and counts.size == cues.size
  claim are_safe(result, cues, shots, standard)
  claim cure_the_most(result, cues, counts, shots, standard)
  claim cut_the_fewest(result, cues, counts, shots, standard)
  claim waste_nothing(result, cues, counts, standard)

  gap = standard.gap_in_use()
  open = room.rooms(cues, shots, gap)

  // `work_out` takes `open`, to save a copy, so the proof needs a name of its own for it.
  spec uncut = open
  workings = work_out(cues, open, counts, standard)
  spans = place_shares(cues, workings, standard)
  prove every rival: List<Span> {
    if are_safe(rival, cues, shots, standard) {
      are_placed(rival, cues, workings.rooms, gap, standard.rate)
    }
  } by {
    safe_spans_are_placed(rival, cues, shots, uncut, workings.rooms, standard)
  }

  prove every rival: List<Span> {
    if are_safe(rival, cues, shots, standard) {
      readable(cues.size, rival, counts, standard) <= readable(cues.size, spans, counts, standard)
    }
  } by {
    more_are_readable(
      cues.size, rival, workings.cures.spans, spans, counts, workings.needs, standard,
    )
  }

  spans
}
