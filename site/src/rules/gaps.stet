// Closes the silences that are so short that a subtitle seems to flicker.
import ./cue { Cue, are_in_film_order }
import ./edges { widest }
import ./room { are_sorted, shot_at_or_after }
import ./sharing { Standard }
import ./span { Span, Time }

const half_a_second = 500

// Returns each cue's span, once the short gaps after the chosen cues are closed. Of cues that end
// together only one may take the silence, and that's the earliest unless another is `favored`.
pub fn close(
  cues: [Cue],
  shots: [Time],
  chosen: Set<Int>,
  favored: Set<Int>,
  standard: Standard,
) -> List<Span> {
  proved require are_in_film_order(cues) and are_sorted(shots)

  gap = standard.gap_in_use()
  var spans = cues.map(cue => cue.span), busy_until: Time = 0

  // The chosen cue that would take a silence that began at `busy_until`.
  var taker: Int? = none
  for at, cue in cues {
    if taker is some(before) and gap < cue.span.start - busy_until < half_a_second {
      own = cues[before].span
      until = min(cue.span.start - gap, shot_at_or_after(own.end, shots))
      spans[before] = widest(own, own.start, until, standard.rate)
    }

    if cue.span.end > busy_until { (busy_until, taker) = (cue.span.end, none) }
    if cue.span.end == busy_until and chosen.has(at) and (taker is none or favored.has(at)) {
      taker = at
    }
  }

  spans
}

// Returns how many cues `close` would move, whichever are favored.
pub fn count(cues: [Cue], shots: [Time], chosen: Set<Int>, standard: Standard) -> Size {
  proved require are_in_film_order(cues) and are_sorted(shots)

  spans = close(cues, shots, chosen, Set(), standard)
  var moved = 0
  for at, cue in cues {
    if spans[at] != cue.span { moved += 1 }
  }

  moved
}
