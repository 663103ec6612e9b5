// A film with the steps that led to it.
import extra/undo { History }
import ./film { Film }
import ./standard { Standard }

// Each step is a copy of the film, so this bounds the memory that a feature film takes.
const steps_kept = 200

pub type Session { pub readonly film: Film, history: History<Film> }
  claim @history.max_steps == steps_kept

pub fn Session.new(film: Film) -> Session {
  claim result.film == film and not result.can_undo() and not result.can_redo()

  Session { film, history: History<Film>.new(steps_kept) }
}

// Moves on to `next` as one step. A change that changes nothing isn't a step.
pub fn Session.advance(edit self, take next: Film) {
  claim @film == old next
  claim is_one_step(old self, self)

  if next != @film { @history.record(replace(edit @film, next)) }
}

pub fn Session.stretch(edit self, chosen: Set<Int>, standard: Standard) {
  // So all that's claimed of Film.stretched holds of the stretch that the page makes.
  claim @film == (old @film).stretched(chosen, standard)

  // However many cues have moved, one undo puts them all back.
  claim is_one_step(old self, self)

  @advance(@film.stretched(chosen, standard))
}

pub fn Session.close_gaps(edit self, chosen: Set<Int>, standard: Standard) {
  claim @film == (old @film).with_gaps_closed(chosen, standard)
  claim is_one_step(old self, self)

  @advance(@film.with_gaps_closed(chosen, standard))
}

// One undo takes the change back. If the film is as it was, then so are Undo and Redo.
spec fn is_one_step(before: Session, after: Session) -> Bool {
  if after.film == before.film {
    identical(after, before)
  } else {
    after.can_undo() and after.film_after_undo() == before.film and not after.can_redo()
  }
}

pub fn Session.can_undo(self) -> Bool { @history.can_undo() }

pub fn Session.can_redo(self) -> Bool { @history.can_redo() }

pub fn Session.undo(edit self) {
  // An undo loses nothing, since one redo brings it back.
  claim if old @can_undo() {
    @can_redo() and @film_after_redo() == old @film
  } else {
    identical(self, old self)
  }

  @history.undo(edit @film)
}

// Takes back a change that was still being made, so that only a redo would make it.
pub fn Session.take_back(edit self, take unmade: Film) {
  claim @film == old @film
  claim if old unmade == @film {
    identical(self, old self)
  } else {
    @film_after_redo() == old unmade
  }

  if unmade == @film { return }
  @advance(unmade)
  @undo()
}

pub fn Session.redo(edit self) { @history.redo(edit @film) }

fn Session.film_after_undo(self) -> Film {
  var undone = copy self
  undone.undo()
  undone.film
}

fn Session.film_after_redo(self) -> Film {
  var redone = copy self
  redone.redo()
  redone.film
}
