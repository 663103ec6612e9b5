// Shares out the silence between cues, so that no moment of it is offered twice.
//
// Silence goes first to the cues that it can cure, and cures as many as possible. What's left goes
// to those that need rewriting anyway, in film order, so that they lose fewer characters.
import json { Json }
import ./characters
import ./cue { Cue, are_in_film_order }
import ./reading { Speed }
import ./room { are_sorted, crosses_no_shot }
import ./span { Span, Time }

// What the subtitler asks of every cue. `gap` is the silence that a stretch leaves between two.
pub data Standard { speed: Speed, gap: Time }
pub Standard is Json

// Whichever of two cues has grown toward the other stops `gap` short of where that one now is, and
// the second doesn't linger while the first is still up.
pub spec fn keep_apart(
  first: Span,
  second: Span,
  new_first: Span,
  new_second: Span,
  gap: Time,
) -> Bool {
  are_closer = new_first.end != first.end or new_second.start != second.start
  (not are_closer or new_first.end + gap <= new_second.start)
    and (new_second.end == second.end or first.end <= second.end)
}

// It would be safe for the cues to take these spans, all at once.
pub spec fn are_safe(spans: [Span], cues: [Cue], shots: [Time], gap: Time) -> Bool {
  spans.size == cues.size
    and (every at in 0..cues.size {
      spans[at].covers(cues[at].span) and crosses_no_shot(cues[at].span, spans[at], shots)
    })
    and every later in 0..cues.size {
      every earlier in 0..later {
        keep_apart(cues[earlier].span, cues[later].span, spans[earlier], spans[later], gap)
      }
    }
}

// Returns the span that each cue is offered. One that reads in time is offered the span that it
// has.
pub fn offers(cues: [Cue], shots: [Time], standard: Standard) -> List<Span> {
  proved require are_in_film_order(cues) and are_sorted(shots)
  claim are_safe(result, cues, shots, standard.gap)

  offers_by_count(cues, counts_of(cues), shots, standard)
}

pub fn counts_of(cues: [Cue]) -> List<Size> { cues.map(cue => characters.count(cue.words)) }

// This is `offers`, for a caller that has already counted each cue's characters.
pub fn offers_by_count(
  cues: [Cue],
  counts: [Size],
  shots: [Time],
  standard: Standard,
) -> List<Span> {
  proved require are_in_film_order(cues) and are_sorted(shots) and counts.size == cues.size
  claim are_safe(result, cues, shots, standard.gap)

  (speed, gap) = (standard.speed, standard.gap)
  rooms = room.rooms(cues, shots, gap)
  needs = counts.map(count => reading.time_to_read(count, speed))

  // Taking each cure as it comes makes the most, since it can only cost the very next cue its own.
  cure_lengths = choose_lengths(cues, rooms, gap, (at, from) => {
    if from + needs[at] <= rooms[at].end { needs[at] } else { 0 }
  })

  cures = place(cues, rooms, gap, cure_lengths)

  lengths = choose_lengths(cues, rooms, gap, (at, from) => {
    spare = latest_end(cues[at].span, rooms[at], cures.get(at + 1), gap) - from
    min(needs[at], useful_part(spare, speed))
  })

  place(cues, rooms, gap, lengths)
}

// Time that's too short for one more character is no use to a cue, but may be to its neighbor.
fn useful_part(time: Time, speed: Speed) -> Int { reading.time_to_read(time * speed / 1000, speed) }

// Goes forward through the film, and starts each cue as early as it can, which leaves the most for
// the next. `choose` is given a cue's place and that start, and says how long it should be.
fn choose_lengths(cues: [Cue], rooms: [Span], gap: Time, choose: fn(Int, Int) -> Int) -> List<Int> {
  var lengths = List<Int>(), free_from = 0
  for at, cue in cues {
    from = free_from.clamp(rooms[at].start, cue.span.start)
    length = max(cue.span.length(), choose(at, from))
    lengths.push(length)
    free_from = max(cue.span.end, from + length) + gap
  }

  lengths
}

// Goes backward through the film, and gives each cue its length. A cue lingers if it can, and only
// starts early for the rest, since a line that comes before its speaker gives the moment away.
fn place(cues: [Cue], rooms: [Span], gap: Time, lengths: [Int]) -> List<Span> {
  proved require rooms.size == cues.size
  proved require every at in 0..cues.size { rooms[at].covers(cues[at].span) }
  claim are_placed(result, cues, rooms, gap)

  var spans = cues.map(cue => cue.span)
  for at, cue in reverse cues {
    latest = latest_end(cue.span, rooms[at], spans.get(at + 1), gap)
    end = max(cue.span.end, min(cue.span.start + lengths[at], latest))
    start = (end - lengths[at]).clamp(rooms[at].start, cue.span.start)
    spans[at] = Span { start, end }
  }

  spans
}

spec fn are_placed(spans: [Span], cues: [Cue], rooms: [Span], gap: Time) -> Bool {
  spans.size == cues.size
    and rooms.size == cues.size
    and (every at in 0..cues.size {
      rooms[at].covers(spans[at]) and spans[at].covers(cues[at].span)
    })
    and every at in 0..cues.size - 1 {
      spans[at].end == cues[at].span.end or spans[at].end + gap <= spans[at + 1].start
    }
}

fn latest_end(own: Span, own_room: Span, next: Span?, gap: Time) -> Int {
  following = next else return own_room.end
  (following.start - gap).clamp(own.end, own_room.end)
}
