// While she changes rows one at a time, the table goes on sorting and grouping by the verdicts from
// before, so that a row doesn't jump away from the caret or the pointer.
part of desk

var held: List<Verdict>? = none

pub live arranged_by = @held else @kept_verdicts
pub live are_rows_held = @held is not none

fn change_row(take next: Film) {
  if next != @film { hold_rows() }
  @work.advance(next)
}

fn hold_rows() {
  if @held is none { @held = @kept_verdicts }
}

// Keeps whatever is being typed, and lets each row move to where it now belongs.
pub fn release_rows() {
  keep_draft()
  @held = none
}
