// A film's cues and shot changes, and every way in which they can be changed.
import json { Json }
import ./characters
import ./cue { Cue, are_in_film_order }
import ./gaps { Outcome }
import ./landing { lands_on_frames }
import ./safety { are_safe, keep_apart }
import ./sharing
import ./shot_changes { are_sorted, crosses_no_shot }
import ./span { Span, Time }
import ./standard { Standard }

// A cue is known by its place in `cues`, which no change to it moves.
pub type Film {
  pub readonly title: Text,
  pub readonly cues: List<Cue>,
  pub readonly shots: List<Time>,
}
  claim are_in_film_order(@cues) and are_sorted(@shots)

pub Film is Json

// Why a cue can't take some times. Each case has the place of the cue that's in the way.
pub type Clash = overlaps(Int) | passes(Int)

pub fn Film.new(title: Str, cues: [Cue], shots: [Time]) -> Film {
  claim result.title == title
  claim is_permutation(result.cues, cues) and is_permutation(result.shots, shots)

  Film { title, cues: cues.sorted_by(cue => cue.span.start), shots: shots.sorted() }
}

// Returns each cue's share of silence. Both a stretch and the table's rows claim to follow these.
pub fn Film.offers(self, standard: Standard) -> List<Span> {
  claim are_safe(result, @cues, @shots, standard)
  claim if sharing.counts_of(@cues) returns counts {
    sharing.cure_the_most(result, @cues, counts, @shots, standard)
      and sharing.cut_the_fewest(result, @cues, counts, @shots, standard)
      and sharing.waste_nothing(result, @cues, counts, standard)
  }

  sharing.offers(@cues, @shots, standard)
}

fn is_readable(words: Str, span: Span, standard: Standard) -> Bool {
  spec time = span.end - span.start
  claim result
    == (characters.count(words) * 1000 <= time * standard.speed and time >= standard.least)

  standard.time_needed(characters.count(words)) <= span.length()
}

// Returns the film with those of the chosen cues stretched that spare time can cure.
pub fn Film.stretched(self, chosen: Set<Int>, standard: Standard) -> Film {
  spec offered = @offers(standard)

  // The words are left alone, and a cue is still on screen for all of the time that it was.
  claim result.cues.size == @cues.size and result == Film { ..self, cues: result.cues }
  claim every at in 0..@cues.size {
    (before, after) = (@cues[at], result.cues[at])
    after == Cue { ..before, span: after.span, stretched_from: after.stretched_from }
      and after.span.covers(before.span)
      and if after.span == before.span { after == before }
  }

  claim every at in 0..@cues.size {
    crosses_no_shot(@cues[at].span, result.cues[at].span, @shots)
  }

  // A time that moves lands on a frame.
  claim every at in 0..@cues.size {
    lands_on_frames(result.cues[at].span, @cues[at].span, standard.rate)
  }

  // An in time that moves keeps within the earliest start. That's measured from a time that no
  // stretch changes, whatever its standard, so stretching again can't creep past it.
  claim every at in 0..@cues.size {
    (before, after) = (@cues[at], result.cues[at])
    after.given_start() == before.given_start()
      and if standard.most_early is some(early) {
        after.span.start == before.span.start or after.given_start() - after.span.start <= early
      }
  }

  // No two cues share a moment that they didn't before, so no silence is given to both.
  claim every later in 0..@cues.size {
    every earlier in 0..later {
      result.cues[earlier].span.overlap(result.cues[later].span)
        == @cues[earlier].span.overlap(@cues[later].span)
    }
  }

  claim every later in 0..@cues.size {
    every earlier in 0..later {
      keep_apart(
        @cues[earlier].span,
        @cues[later].span,
        result.cues[earlier].span,
        result.cues[later].span,
        standard.gap_in_use(),
      )
    }
  }

  // A chosen cue gets its offer if that cures it, whichever others are chosen. The rest stay put.
  claim every at in 0..@cues.size {
    is_cured = chosen.has(at) and is_readable(@cues[at].words, offered[at], standard)
    result.cues[at].span == if is_cured { offered[at] } else { @cues[at].span }
  }

  offers = @offers(standard)
  cues = List.filled_by(@cues.size, at => {
    cue = @cues[at]
    is_cured = chosen.has(at) and is_readable(cue.words, offers[at], standard)
    cue.stretched_to(if is_cured { offers[at] } else { cue.span })
  })

  prove every later in 0..cues.size {
    every earlier in 0..later {
      cues[earlier].span.overlap(cues[later].span) == @cues[earlier].span.overlap(@cues[later].span)
    }
  } by {
    overlap_stays(
      @cues[earlier].span,
      @cues[later].span,
      cues[earlier].span,
      cues[later].span,
      standard.gap_in_use(),
    )
  }

  Film { title: @title, cues, shots: @shots }
}

// Returns what `with_gaps_closed` would do, for a caller that already has the film's offers.
pub fn Film.gaps_to_close(self, chosen: Set<Int>, offers: [Span], standard: Standard) -> Outcome {
  require offers.size == @cues.size
  require every at in 0..@cues.size { offers[at].covers(@cues[at].span) }
  claim result.moved == gaps.closable(@cues.size, @cues, @shots, chosen, offers, standard)

  gaps.outcome(@cues, @shots, chosen, offers, standard)
}

// Returns the film with the short gaps after the chosen cues closed, whatever their remedies.
pub fn Film.with_gaps_closed(self, chosen: Set<Int>, standard: Standard) -> Film {
  spec offered = @offers(standard)
  spec spans_after = result.cues.map(cue => cue.span)

  // Out times get later, and nothing else changes.
  claim result.cues.size == @cues.size and result == Film { ..self, cues: result.cues }
  claim every at in 0..@cues.size {
    (before, after) = (@cues[at], result.cues[at])
    after == Cue { ..before, span: after.span }
      and after.span.start == before.span.start
      and after.span.end >= before.span.end
  }

  // The number on the button is the number of cues that move.
  claim if @gaps_to_close(chosen, offered, standard) returns outcome {
    outcome.moved == gaps.moved(spans_after, @cues)
  }

  claim gaps.move_only_into_gaps(spans_after, @cues, chosen, offered, standard.gap_in_use())
  claim every next in 0..@cues.size {
    every at in 0..next {
      if gaps.may_take(at, @cues, chosen, offered) {
        gaps.is_closed(at, next, spans_after, @cues, @shots, offered, standard)
      }
    }
  }

  // Every cue, chosen or not, could still be given all that it was offered, and all at once.
  claim are_safe(gaps.with_offers(spans_after, offered), result.cues, @shots, standard)

  // Like any stretch, it keeps to frames, leaves the gap and crosses no shot change.
  claim are_safe(spans_after, @cues, @shots, standard)

  // No two cues share a moment that they didn't before.
  claim every later in 0..@cues.size {
    every earlier in 0..later {
      result.cues[earlier].span.overlap(result.cues[later].span)
        == @cues[earlier].span.overlap(@cues[later].span)
    }
  }

  spans = gaps.close(@cues, @shots, chosen, @offers(standard), standard)
  Film { ..self, cues: List.filled_by(@cues.size, at => @cues[at].stretched_to(spans[at])) }
}

proof fn overlap_stays(first: Span, second: Span, new_first: Span, new_second: Span, gap: Time) {
  require first.start <= second.start and new_first.covers(first) and new_second.covers(second)
  require keep_apart(first, second, new_first, new_second, gap)
  claim new_first.overlap(new_second) == first.overlap(second)
}

// The title, the shot changes and every other cue are as they were.
pub spec fn only_cue_changes(before: Film, after: Film, at: Int) -> Bool {
  after == Film { ..before, cues: after.cues }
    and after.cues.size == before.cues.size
    and every other in 0..after.cues.size { other == at or after.cues[other] == before.cues[other] }
}

pub fn Film.reword(edit self, at: Int, words: Str) {
  require 0 <= at < @cues.size
  claim only_cue_changes(old self, self, at)
  claim @cues[at] == Cue { ..old @cues[at], words }

  @cues[at].words = words
}

// Times set by hand may cross a shot change, which is the subtitler's call, but not another cue.
pub fn Film.retime(edit self, at: Int, span: Span) fails Clash {
  require 0 <= at < @cues.size
  spec before = old @cues
  claim if fails {
    identical(self, old self)
  } else if span.start == before[at].span.start {
    @cues[at] == Cue { ..before[at], span }
  } else {
    @cues[at] == Cue { ..before[at], span, stretched_from: none }
      and @cues[at].given_start() == span.start
  }

  claim only_cue_changes(old self, self, at)
  claim every other in 0..@cues.size {
    other == at
      or @cues[at].span.overlap(@cues[other].span) <= before[at].span.overlap(before[other].span)
  }

  // Times are only refused if the cue that's named really is in their way.
  claim if fails clash {
    match clash {
      :overlaps(other) => other != at
        and 0 <= other < before.size
        and span.overlap(before[other].span) > before[at].span.overlap(before[other].span)
      :passes(other) => (0 <= other < at and span.start < before[other].span.start)
        or (at < other < before.size and span.start > before[other].span.start)
    }
  }

  for other, cue in @cues {
    if other == at { continue }
    if span.overlap(cue.span) > @cues[at].span.overlap(cue.span) { fail Clash.overlaps(other) }
    is_in_order = if other < at {
      cue.span.start <= span.start
    } else {
      span.start <= cue.span.start
    }

    if not is_in_order { fail Clash.passes(other) }
  }

  if span.start != @cues[at].span.start { @cues[at].stretched_from = none }
  @cues[at].span = span
}

pub fn Film.set_shots(edit self, shots: [Time]) {
  claim is_permutation(@shots, shots) and self == Film { ..old self, shots: @shots }

  @shots = shots.sorted()
}
