// The film that's being worked on.
import ./rules/reading { Speed }
import ./rules/session { Session }
import ./rules/sharing { Standard }
import ./rules/span { Time }
import ./rules/verdict
import ./sample/sample

var work = Session(sample.documentary())
pub var standard = Standard { speed: 17, gap: 80 }

pub live film = @work.film
pub live can_undo = @work.can_undo()
pub live can_redo = @work.can_redo()
pub live verdicts = verdict.judge(@film, @standard)
pub live tally = verdict.tally(@verdicts)

pub fn set_speed(speed: Speed) { @standard.speed = speed }

pub fn set_gap(gap: Time) { @standard.gap = gap }

pub fn stretch_together(places: [Int]) { @work.stretch(Set.of(places), @standard) }

pub fn undo() { @work.undo() }

pub fn redo() { @work.redo() }
