// A cue's in and out times, to set by hand.
import widgets/toasts
import ../desk
import ../rules/span { Span, Time }
import ../rules/timecode
import ../rules/verdict { Verdict }
import ./undo_keys

pub view TimeFields(cue: Verdict) {
  <div>
    <TimeField
      label="In time of cue {cue.number()}"
      time={cue.span.start}
      on.set={retime(cue.at, value, cue.span.end)}
    />
    <TimeField
      label="Out time of cue {cue.number()}"
      time={cue.span.end}
      on.set={retime(cue.at, cue.span.start, value)}
    />
  </div>
}

view TimeField(label: Str, time: Time, on.set: Time) {
  var typed: Text? = none

  fn finish() {
    text = @typed.take() else return
    if timecode.parse(text) is some(entered) {
      on.set(entered)
    } else {
      refuse("Write a time as 00:01:02,500.")
    }
  }

  <input
    aria-label={label}
    autocomplete="off"
    value={@typed else timecode.write(time)}
    on.input={@typed = value}
    on.blur={finish()}
    on.beforeinput={undo_keys.limit_browser_history(event.handle, @typed, timecode.write(time))}
    on.keydown={undo_keys.press_in_field(event, @typed)}
    on.keydown.enter={finish()}
    on.keydown.escape={@typed = none}
  />
}

fn retime(at: Int, start: Time, end: Time) {
  if end <= start { return refuse("A cue has to end after it starts.") }

  desk.retime(at, Span { start, end }) catch clash {
    match clash {
      :overlaps(other) => refuse("That would overlap cue {other + 1}.")
      :passes(other) => refuse("That would move it past cue {other + 1}.")
    }
  }
}

fn refuse(reason: Str) {
  toasts.show("{reason} The time wasn't changed.", kind: :error)
}
