// A film with the steps that led to it.
import extra/undo { History }
import ./film { Film }
import ./sharing { Standard }

// Each step is a copy of the film, so this bounds the memory that a feature film takes.
const steps_kept = 200

pub type Session { pub readonly film: Film, history: History<Film> }
  claim @history.max_steps == steps_kept

pub fn Session.new(film: Film) -> Session {
  Session { film, history: History<Film>.new(steps_kept) }
}

// Moves on to `next` as one step. A change that changes nothing isn't a step.
pub fn Session.advance(edit self, take next: Film) {
  if next != @film { @history.record(replace(edit @film, next)) }
}

pub fn Session.stretch(edit self, chosen: Set<Int>, standard: Standard) {
  // However many cues have moved, one undo puts them all back.
  claim @film == old @film or @film_after_undo() == old @film

  var next = @film
  next.stretch(chosen, standard)
  @advance(next)
}

pub fn Session.can_undo(self) -> Bool { @history.can_undo() }

pub fn Session.can_redo(self) -> Bool { @history.can_redo() }

pub fn Session.undo(edit self) { @history.undo(edit @film) }

pub fn Session.redo(edit self) { @history.redo(edit @film) }

fn Session.film_after_undo(self) -> Film {
  var undone = copy self
  undone.undo()
  undone.film
}
