// A cue's in and out times, to set by hand.
import widgets/toasts
import ../desk { BadTime, Edge }
import ../rules/film { Clash }
import ../rules/span { Time }
import ../rules/timecode { Refusal }
import ../rules/verdict { Verdict }
import ./leaving
import ./undo_keys

pub view TimeFields(cue: Verdict) {
  <div>
    <TimeField
      label="In time of cue {cue.number()}"
      at={cue.at}
      edge={:start}
      time={cue.span.start}
    />
    <TimeField label="Out time of cue {cue.number()}" at={cue.at} edge={:end} time={cue.span.end}/>
  </div>
}

view TimeField(label: Str, at: Int, edge: Edge, time: Time) {
  live typed = desk.typed_time(at, edge)

  <input
    aria-label={label}
    autocomplete="off"
    value={@typed else timecode.write(time)}
    on.input={desk.type_time(at, edge, value)}
    on.blur={leaving.leave_field(event.handle)}
    on.beforeinput={undo_keys.limit_browser_history(event.handle, @typed, timecode.write(time))}
    on.keydown={undo_keys.press_in_field(event, @typed)}
    on.keydown.enter={finish()}
    on.keydown.escape={desk.drop_time()}
  />
}

pub fn finish() {
  desk.keep_time() catch problem {
    match problem {
      BadTime(:refused(text, why)) => refuse(explain(text.trim(), why))
      BadTime(:backwards) => refuse("A cue has to end after it starts.")
      Clash(:overlaps(other)) => refuse("That would overlap cue {other + 1}.")
      Clash(:passes(other)) => refuse("That would move it past cue {other + 1}.")
    }
  }
}

// The field goes back to the cue's time, so a timecode is repeated here for her to use again.
fn explain(text: Str, why: Refusal) -> Text {
  match why {
    :unreadable => "Write a time as 00:01:02,500."
    :drop_frame => "{text} is drop-frame timecode, which can't be read."
    :no_rate => "Choose a frame rate to use {text}."
    :frame_too_high => "The frame number in {text} is too high for this frame rate."
  }
}

fn refuse(reason: Str) {
  toasts.show("{reason} The time wasn't changed.", kind: :error)
}
