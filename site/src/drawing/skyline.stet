// The whole film as bars. A bar is as wide as its cue is long and as tall as it is fast, so its
// area is the cue's characters. Sizes are percentages of the drawing.
import ../rules/reading { Speed }
import ../rules/span { Span }
import ../rules/verdict { Verdict }

// A bar stops at 32 characters a second, so that one wild cue doesn't flatten the rest.
const top_pace = 320

const tick_steps = [1s, 5s, 10s, 30s, 1m, 2m, 5m, 10m, 20m, 30m, 1h, 5h, 20h]
const most_ticks = 6

pub data Bar { left: F64, width: F64, height: F64 }
pub data Tick { left: F64, key label: Text }

// Broadcast timecodes start at ten hours, so the drawing starts in the minute of the first cue.
pub fn reel_of(cues: [Verdict]) -> Span {
  first = cues.first()?.span.start else 0
  Span { start: first - first % 60_000, end: cues.map(cue => cue.span.end).max() else 1 }
}

pub fn bar(cue: Verdict, reel: Span) -> Bar {
  Bar {
    left: percent(cue.span.start - reel.start, reel.length()),
    width: percent(cue.span.length(), reel.length()),
    height: percent(min(cue.pace, top_pace), top_pace),
  }
}

pub fn height_of(speed: Speed) -> F64 { percent(speed * 10, top_pace) }

pub fn ticks(reel: Span) -> List<Tick> {
  total = reel.length()
  step = tick_steps.first_where(step => total <= step.ms() * most_ticks)
    else panic("no film is that long")
  List.filled_by(total.ceil_div(step.ms()), tick => {
    Tick { left: percent(tick * step.ms(), total), label: clock(reel.start + tick * step.ms()) }
  })
}

fn clock(time: Int) -> Text {
  (hours, minutes, seconds) = (time / 3_600_000, time / 60_000 % 60, (time / 1000 % 60).zero_pad(2))
  if hours == 0 { "{minutes}:{seconds}" } else { "{hours}:{minutes.zero_pad(2)}:{seconds}" }
}

fn percent(part: Int, whole: Int) -> F64 { F64(part) * 100.0 / F64(whole) }
