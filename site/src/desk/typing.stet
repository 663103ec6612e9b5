// The words and times that she has typed in a cue's fields, and not yet kept.
part of desk

// Words that are still being typed. They join the film, as one step, when they're kept.
data WordsDraft { at: Int, words: Text }

// An in or out time that's still being typed, which has no effect until it's kept.
data TimeDraft { at: Int, edge: Edge, text: Text }
pub type Edge = start | end
pub type BadTime = refused(text: Text, why: Refusal) | backwards

var words_draft: WordsDraft? = none
var time_draft: TimeDraft? = none

pub live is_typing = @words_draft is not none or @time_draft is not none

// Returns what's in a cue's field, before it's tidied, if that cue is being rewritten.
pub fn typed_words(at: Int) -> Text? {
  if @words_draft?.at == at { @words_draft?.words } else { none }
}

pub fn type_words(at: Int, words: Str) {
  if @words_draft?.at != at { keep_words() }
  @words_draft = WordsDraft { at, words }
}

pub fn drop_words() { @words_draft = none }

pub fn keep_words() {
  if @words_draft is none { return }
  change_row(film_with_typed_words())
  @words_draft = none
}

fn film_with_typed_words() -> Film {
  var next = @film
  if @words_draft is some(typed) and typed.words != next.cues[typed.at].words {
    next.reword(typed.at, tidying.tidy(typed.words))
  }

  next
}

pub fn typed_time(at: Int, edge: Edge) -> Text? {
  if @time_draft?.at == at and @time_draft?.edge == edge { @time_draft?.text } else { none }
}

pub fn type_time(at: Int, edge: Edge, text: Str) { @time_draft = TimeDraft { at, edge, text } }

pub fn drop_time() { @time_draft = none }

pub fn keep_time() fails BadTime | Clash {
  typed = @time_draft.take() else return
  keep_words()
  change_row(film_with_time(typed))
}

fn film_with_time(typed: TimeDraft) -> Film fails BadTime | Clash {
  time = timecode.read(typed.text, @standard.rate) catch why {
    fail BadTime.refused(typed.text, why)
  }

  span = @film.cues[typed.at].span
  (start, end) = if typed.edge == :start { (time, span.end) } else { (span.start, time) }
  if end <= start { fail BadTime.backwards }

  var next = @film
  next.retime(typed.at, Span { start, end })
  next
}

fn take_back_typing() {
  typed = if @time_draft.take() is some(time) {
    film_with_time(time) catch _ { @film }
  } else {
    film_with_typed_words()
  }

  @words_draft = none
  @work.take_back(typed)
}
