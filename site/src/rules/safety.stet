// What makes any stretch safe, whether it is for reading time or closes a short gap. Nothing here
// runs. The claims about both kinds of stretch are stated in these terms.
import ./cue { Cue }
import ./landing { lands_on_frames }
import ./shot_changes { crosses_no_shot }
import ./span { Span, Time }
import ./standard { Standard }

// The standard would let a stretch give the cue this span, if nothing were in its way.
pub spec fn is_allowed(span: Span, cue: Cue, standard: Standard) -> Bool {
  lands_on_frames(span, cue.span, standard.rate)
    and if standard.most_early is some(early) {
      span.start == cue.span.start or span.start >= cue.given_start() - early
    }
}

// Whichever of two cues has grown toward the other stops `gap` short of where that one now is. If
// the first outlasts the second, the second has no silence beside it, and stays as it is. If they
// end together, the second keeps its start, and at least one of them keeps its end.
pub spec fn keep_apart(
  first: Span,
  second: Span,
  new_first: Span,
  new_second: Span,
  gap: Time,
) -> Bool {
  if second.end < first.end { return new_second == second }
  if second.end == first.end {
    return new_second.start == second.start
      and (new_first.end == first.end or new_second.end == second.end)
  }

  are_closer = new_first.end != first.end or new_second.start != second.start
  not are_closer or new_first.end + gap <= new_second.start
}

// It would be safe for the cues to take these spans, all at once, and within the standard.
pub spec fn are_safe(spans: [Span], cues: [Cue], shots: [Time], standard: Standard) -> Bool {
  gap = standard.gap_in_use()
  spans.size == cues.size
    and (every at in 0..cues.size {
      spans[at].covers(cues[at].span)
        and crosses_no_shot(cues[at].span, spans[at], shots)
        and is_allowed(spans[at], cues[at], standard)
    })
    and every later in 0..cues.size {
      every earlier in 0..later {
        keep_apart(cues[earlier].span, cues[later].span, spans[earlier], spans[later], gap)
      }
    }
}

pub spec fn differ_only_at(at: Int, rival: [Span], spans: [Span]) -> Bool {
  rival.size == spans.size
    and every other in 0..spans.size { other == at or rival[other] == spans[other] }
}
