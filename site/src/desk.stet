// The film that's being worked on.
import storage
import ./rules/characters { Counted }
import ./rules/film { Clash, Film }
import ./rules/gaps { Outcome }
import ./rules/session { Session }
import ./rules/span { Span, Time }
import ./rules/standard { Standard }
import ./rules/tidying
import ./rules/timecode { Refusal }
import ./rules/verdict { Verdict }
import ./sample/sample

// Words that are still being typed. They join the film, as one step, when they're kept.
data Draft { at: Int, words: Text }

// An in or out time that's still being typed, which has no effect until it's kept.
data TimeDraft { at: Int, edge: Edge, text: Text }
pub type Edge = start | end
pub type BadTime = refused(text: Text, why: Refusal) | backwards

live saved_film =
  storage.slot("film", sample.documentary(), area: :unsent, on.outside_change: follow_other_tab())

live saved_standard = storage.slot("standard", Standard { speed: 17, gap: 80 })

var work = Session(@saved_film.value)
var draft: Draft? = none
var time_draft: TimeDraft? = none

// The verdicts from before a run of changes to single rows. The table goes on sorting and grouping
// by these, so that a row doesn't jump away from the caret or the pointer.
var held: List<Verdict>? = none

// The saved film went while this tab had it open.
var was_film_erased = false

// The sample is in a saved film's place, and she hasn't changed it.
pub live has_lost_film =
  @saved_film.found is none and (@saved_film.is_unreadable or @was_film_erased)

pub live standard = @saved_standard.value
pub live film = @work.film
pub live is_unchanged_sample = @film == sample.documentary()
pub live is_typing = @draft is not none or @time_draft is not none
pub live can_undo = @work.can_undo() or @is_typing
pub live can_redo = @work.can_redo() and @draft is none

// With these at hand, a key only has to count the words of the cue that it changes.
live counted = @film.cues.map(cue => Counted(cue.words))
live kept_verdicts = verdict.judge(@film, @standard, known: @counted)

// A draft is judged as part of the whole film, since its words can change any cue's share of
// silence.
pub live verdicts = if @draft is none {
  @kept_verdicts
} else {
  verdict.judge(film_as_typed(), @standard, known: @counted)
}

pub live tally = verdict.tally(@verdicts)
pub live holding_limits = verdict.holding_limits(@film, @verdicts, @standard)
pub live arranged_by = @held else @kept_verdicts
pub live are_rows_held = @held is not none

// Returns what's in a cue's field, before it's tidied, if that cue is being rewritten.
pub fn typed_words(at: Int) -> Text? {
  if @draft?.at == at { @draft?.words } else { none }
}

pub fn set_standard(next: Standard) {
  release_rows()
  @saved_standard.set(next)
}

pub fn open(next: Film) {
  release_rows()
  @work.advance(next)
}

pub fn set_shots(shots: [Time]) {
  release_rows()
  var next = @film
  next.set_shots(shots)
  @work.advance(next)
}

pub fn type_words(at: Int, words: Str) {
  if @draft?.at != at { keep_draft() }
  @draft = Draft { at, words }
}

pub fn drop_draft() { @draft = none }

pub fn keep_draft() {
  if @draft is none { return }
  change_row(film_as_typed())
  @draft = none
}

fn film_as_typed() -> Film {
  var next = @film
  if @draft is some(typed) and typed.words != next.cues[typed.at].words {
    next.reword(typed.at, tidying.tidy(typed.words))
  }

  next
}

pub fn typed_time(at: Int, edge: Edge) -> Text? {
  if @time_draft?.at == at and @time_draft?.edge == edge { @time_draft?.text } else { none }
}

pub fn type_time(at: Int, edge: Edge, text: Str) { @time_draft = TimeDraft { at, edge, text } }

pub fn drop_time() { @time_draft = none }

pub fn keep_time() fails BadTime | Clash {
  typed = @time_draft.take() else return
  keep_draft()
  change_row(film_with(typed))
}

fn film_with(typed: TimeDraft) -> Film fails BadTime | Clash {
  time = timecode.read(typed.text, @standard.rate) catch why {
    fail BadTime.refused(typed.text, why)
  }

  span = @film.cues[typed.at].span
  (start, end) = if typed.edge == :start { (time, span.end) } else { (span.start, time) }
  if end <= start { fail BadTime.backwards }

  var next = @film
  next.retime(typed.at, Span { start, end })
  next
}

pub fn stretch_alone(at: Int) {
  keep_draft()
  hold_rows()
  @work.stretch(Set.of([at]), @standard)
}

pub fn stretch_together(places: [Int]) {
  // The group goes to one stretch, which is one step to undo.
  claim Session.stretch.calls.size == 1
  claim before Session.stretch(_, chosen, _) { chosen == Set.of(places) }

  release_rows()
  @work.stretch(Set.of(places), @standard)
}

// This goes by the rows' offers, so it follows the words that she's typing too.
pub fn gaps_to_close(places: [Int]) -> Outcome {
  @film.gaps_to_close(Set.of(places), @verdicts.map(row => row.offer), @standard)
}

pub fn close_gaps(places: [Int]) {
  // All of the gaps go to one step.
  claim Session.close_gaps.calls.size == 1
  claim before Session.close_gaps(_, chosen, _) { chosen == Set.of(places) }

  release_rows()
  @work.close_gaps(Set.of(places), @standard)
}

pub fn undo() {
  // While she has typing to take back, that goes and the film stays as it is.
  claim if old @draft is not none or old @time_draft is not none {
    @work.film == old @work.film and @draft is none and @time_draft is none
  }

  if @is_typing { return take_back_typing() }
  release_rows()
  @work.undo()
}

fn take_back_typing() {
  typed = if @time_draft.take() is some(time) {
    film_with(time) catch _ { @film }
  } else {
    film_as_typed()
  }

  @draft = none
  @work.take_back(typed)
}

pub fn redo() {
  release_rows()
  @work.redo()
}

fn change_row(take next: Film) {
  if next != @film { hold_rows() }
  @work.advance(next)
}

fn hold_rows() {
  if @held is none { @held = @kept_verdicts }
}

// Keeps whatever is being typed, and lets each row move to where it now belongs.
pub fn release_rows() {
  keep_draft()
  @held = none
}

task save {
  restart on @film, @draft

  if @draft is not none {
    // Saving a long film at every key would slow the typing, so a draft waits for a pause.
    await sleep(300ms)

    // She may yet cancel these words, so a pause is no reason to write over an unreadable film.
    if @has_lost_film { return }
  }

  save_now()
}

task save_as_she_leaves {
  run while @draft is not none

  loop {
    await Window.wait_for(["visibilitychange", "pagehide"])
    save_now()
  }
}

fn save_now() {
  // A tab that was asleep may have missed any amount of another's work. It then takes that film, at
  // the cost of its own last change.
  @saved_film.read_again()
  latest = film_as_typed()
  if latest != @saved_film.value { @saved_film.set(latest) }
}

// This starts a new history, since an Undo here would erase what was done in the other tab.
fn follow_other_tab() {
  @draft = none
  @time_draft = none
  @held = none
  @work = Session(@saved_film.value)
  @was_film_erased = @saved_film.found is none
}
