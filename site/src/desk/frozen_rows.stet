// While she changes rows one at a time, they're frozen in their places, so that none jumps away
// from the caret or the pointer.
part of desk

// The verdicts from before those changes, by which the table goes on sorting and grouping.
var frozen: List<Verdict>? = none

pub live arranged_by = @frozen else @kept_verdicts
pub live are_rows_frozen = @frozen is not none

fn change_row(take next: Film) {
  if next != @film { freeze_rows() }
  @work.advance(next)
}

fn freeze_rows() {
  if @frozen is none { @frozen = @kept_verdicts }
}

fn unfreeze_rows() { @frozen = none }

// This comes before anything that may move many rows. Keeping her words freezes the rows, so it has
// to be done first. It also makes those words a step of their own, before the one that follows.
pub fn keep_words_and_unfreeze() {
  keep_words()
  unfreeze_rows()
}
