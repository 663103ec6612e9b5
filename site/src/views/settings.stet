// The settings under the reading speed.
import widgets/toasts
import ../desk
import ../rules/frames { Rate }
import ../rules/span { Time }
import ../rules/standard { Standard, most_gap_frames }

// These are one, two and three frames at 25 frames a second, and two at 24.
const gaps: List<Time> = [0, 40, 80, 84, 120]
const early_starts: List<Time> = [0, 250, 500, 1000]

pub view Settings() {
  <div class="settings">
    <RateField/>
    <GapField/>
    <EarliestStartField/>
    <LeastTimeField/>
  </div>
}

// The dialogs that take shot changes have this too, so that she needn't leave what she has pasted.
pub view RateField(...label) {
  <label ...>
    "Frame rate"
    <select value={desk.standard.rate} on.change={set_rate(value)}>
      for rate in Rate.all { <option value={rate.name}>{rate.label}</option> }
    </select>
  </label>
}

// Shot changes are kept in milliseconds, so any that were given as timecode are now out of place.
fn set_rate(rate: Rate) {
  if desk.standard.rate != :off and not desk.film.shots.is_empty() {
    toasts.show(
      "This film's shot changes keep their times. If you gave them as timecode, enter them again.",
      kind: :warning,
    )
  }

  desk.set_standard(Standard { ..desk.standard, rate })
}

view GapField() {
  <label>
    "Gap that a stretch leaves"
    if desk.standard.rate == :off {
      <select
        value={desk.standard.gap}
        on.change={desk.set_standard(Standard { ..desk.standard, gap: value })}
      >
        for gap in gaps { <option value="{gap}">"{gap} ms"</option> }
      </select>
    } else {
      <select
        value={desk.standard.gap_frames}
        on.change={desk.set_standard(Standard { ..desk.standard, gap_frames: value })}
      >
        for count in 0..=most_gap_frames {
          <option value="{count}">{count.with_noun("frame", "frames")}</option>
        }
      </select>
    }
  </label>
}

view EarliestStartField() {
  <label>
    "Earliest start"
    <select
      value={desk.standard.most_early}
      on.change={desk.set_standard(Standard { ..desk.standard, most_early: value })}
    >
      <option value="">"Off"</option>
      for early in early_starts {
        <option value="{early}">"{F64(early) / 1000.0} s early"</option>
      }
    </select>
  </label>
}

view LeastTimeField() {
  <label>
    "Least time on screen"
    <select
      value={desk.standard.least}
      on.change={desk.set_standard(Standard { ..desk.standard, least: value })}
    >
      <option value="0">"Off"</option>
      <option value="833">"5/6 s"</option>
      <option value="1000">"1 s"</option>
    </select>
  </label>
}
