// Keeps the time that she has typed, or tells her why it can't be used.
import widgets/toasts
import ../desk { BadTime }
import ../rules/film { Clash }
import ../rules/timecode { Refusal }

pub fn keep_or_refuse() {
  desk.keep_time() catch problem {
    match problem {
      BadTime(:refused(text, why)) => refuse(explain(text.trim(), why))
      BadTime(:backwards) => refuse("A cue has to end after it starts.")
      Clash(:overlaps(other)) => refuse("That would overlap cue {other + 1}.")
      Clash(:passes(other)) => refuse("That would move it past cue {other + 1}.")
    }
  }
}

// The field goes back to the cue's time, so a timecode is repeated here for her to use again.
fn explain(text: Str, why: Refusal) -> Text {
  match why {
    :unreadable => "Write a time as 00:01:02,500."
    :drop_frame => "{text} is drop-frame timecode, which can't be read."
    :no_rate => "Choose a frame rate to use {text}."
    :frame_too_high => "The frame number in {text} is too high for this frame rate."
  }
}

fn refuse(reason: Str) {
  toasts.show("{reason} The time wasn't changed.", kind: :error)
}
