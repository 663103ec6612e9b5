// When the film is saved, and what happens when another tab saves it or it goes missing.
part of desk

// The saved film went while this tab had it open.
var was_film_erased = false

// The sample is in a saved film's place, and she hasn't changed it.
pub live has_lost_film =
  @saved_film.found is none and (@saved_film.is_unreadable or @was_film_erased)

task save {
  restart on @film, @words_draft

  if @words_draft is not none {
    // Saving a long film at every key would slow the typing, so her words wait for a pause.
    await sleep(300ms)

    // She may yet cancel these words, so a pause is no reason to write over an unreadable film.
    if @has_lost_film { return }
  }

  save_now()
}

task save_as_she_leaves {
  run while @words_draft is not none

  loop {
    await Window.wait_for(["visibilitychange", "pagehide"])
    save_now()
  }
}

fn save_now() {
  // A tab that was asleep may have missed any amount of another's work. It then takes that film, at
  // the cost of its own last change.
  @saved_film.read_again()
  latest = film_with_typed_words()
  if latest != @saved_film.value { @saved_film.set(latest) }
}

// This starts a new history, since an Undo here would erase what was done in the other tab.
fn follow_other_tab() {
  drop_words()
  drop_time()
  unfreeze_rows()
  @work = Session(@saved_film.value)
  @was_film_erased = @saved_film.found is none
}
