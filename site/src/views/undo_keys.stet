// Ctrl+Z and Ctrl+Shift+Z. They're the browser's while she's typing in a field, and otherwise the
// page's. In each function, `typed` is what's in a cue's field, if she has typed there and not yet
// kept it.
import browser
import widgets/shortcuts { Command }
import ../desk

type Step = back | forward

const commands = [
  Command { id: Step.back, label: "Undo", keys: "mod+z" },
  Command { id: Step.forward, label: "Redo", keys: "mod+shift+z" },
]

var listener = shortcuts.Listener()

pub fn press(event: KeyEvent) {
  step = @listener.press(event, commands) else return
  if step == :back { desk.undo() } else { desk.redo() }
}

pub fn press_in_field(event: KeyEvent, typed: Text?) {
  if typed is none { press(KeyEvent { ..event, in_text_field: false }) }
}

// The browser would go on to replay older typing over text that the page has put there since.
pub fn limit_browser_history(event: EventHandle, typed: Text?, kept: Str) {
  input = browser.event_of(event)?.as<InputEvent>() else return
  is_too_far = match input.input_type {
    "historyUndo" => typed is none or typed == kept
    "historyRedo" => typed is none
    else => false
  }

  if is_too_far { input.prevent_default() }
}
