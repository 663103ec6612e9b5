// The film that's being worked on, what the table says of it, and the changes that she can make.
import storage
import ./rules/characters { Counted }
import ./rules/film { Clash, Film }
import ./rules/gaps { Outcome }
import ./rules/session { Session }
import ./rules/span { Span, Time }
import ./rules/standard { Standard }
import ./rules/tidying
import ./rules/timecode { Refusal }
import ./rules/verdict { Verdict }
import ./sample/sample

part desk/frozen_rows
part desk/saving
part desk/typing

live saved_film =
  storage.slot("film", sample.documentary(), area: :unsent, on.outside_change: follow_other_tab())

live saved_standard = storage.slot("standard", Standard { speed: 17, gap: 80 })

var work = Session(@saved_film.value)

pub live standard = @saved_standard.value
pub live film = @work.film
pub live is_unchanged_sample = @film == sample.documentary()
pub live can_undo = @work.can_undo() or @is_typing
pub live can_redo = @work.can_redo() and @words_draft is none

// With these at hand, a key only has to count the words of the cue that it changes.
live counted = @film.cues.map(cue => Counted(cue.words))
live kept_verdicts = verdict.judge(@film, @standard, known: @counted)

// Words that she's still typing are judged as part of the whole film, since they can change any
// cue's share of silence.
pub live verdicts = if @words_draft is none {
  @kept_verdicts
} else {
  verdict.judge(film_with_typed_words(), @standard, known: @counted)
}

pub live tally = verdict.tally(@verdicts)
pub live holding_limits = verdict.holding_limits(@film, @verdicts, @standard)

pub fn set_standard(next: Standard) {
  keep_words_and_unfreeze()
  @saved_standard.set(next)
}

pub fn open(next: Film) {
  keep_words_and_unfreeze()
  @work.advance(next)
}

pub fn set_shots(shots: [Time]) {
  keep_words_and_unfreeze()
  var next = @film
  next.set_shots(shots)
  @work.advance(next)
}

pub fn stretch_alone(at: Int) {
  keep_words()
  freeze_rows()
  @work.stretch(Set.of([at]), @standard)
}

pub fn stretch_together(places: [Int]) {
  // The group goes to one stretch, which is one step to undo.
  claim Session.stretch.calls.size == 1
  claim before Session.stretch(_, chosen, _) { chosen == Set.of(places) }

  keep_words_and_unfreeze()
  @work.stretch(Set.of(places), @standard)
}

// This goes by the rows' offers, so it follows the words that she's typing too.
pub fn gaps_to_close(places: [Int]) -> Outcome {
  @film.gaps_to_close(Set.of(places), @verdicts.map(row => row.offer), @standard)
}

pub fn close_gaps(places: [Int]) {
  // All of the gaps go to one step.
  claim Session.close_gaps.calls.size == 1
  claim before Session.close_gaps(_, chosen, _) { chosen == Set.of(places) }

  keep_words_and_unfreeze()
  @work.close_gaps(Set.of(places), @standard)
}

pub fn undo() {
  // While she has typing to take back, that goes and the film stays as it is.
  claim if old @words_draft is not none or old @time_draft is not none {
    @work.film == old @work.film and @words_draft is none and @time_draft is none
  }

  if @is_typing { return take_back_typing() }
  keep_words_and_unfreeze()
  @work.undo()
}

pub fn redo() {
  keep_words_and_unfreeze()
  @work.redo()
}
