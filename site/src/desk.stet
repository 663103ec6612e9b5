// The film that's being worked on.
import ./rules/reading { Speed }
import ./rules/sharing { Standard }
import ./rules/span { Time }
import ./rules/verdict
import ./sample/sample

pub var film = sample.documentary()
pub var standard = Standard { speed: 17, gap: 80 }

pub live verdicts = verdict.judge(@film, @standard)
pub live tally = verdict.tally(@verdicts)

pub fn set_speed(speed: Speed) { @standard.speed = speed }

pub fn set_gap(gap: Time) { @standard.gap = gap }
