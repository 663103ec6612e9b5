// What she has typed is kept when she leaves its field. That can move the rows and the toolbar, so
// if she left by pressing something, it waits for the release, which comes just before the click.
import browser
import ../desk
import ./typed_time

var is_pressing = false

// The field that has lost the focus, until what she typed there is kept.
var blurred: Element? = none

pub fn leave_field(blur: EventHandle) {
  @blurred = browser.event_of(blur)?.target?.as<Element>()
  if not @is_pressing { settle() }
}

// These are the mouse's events, since a finger's pointer is already up when its tap moves the
// focus.
pub fn follow_presses() {
  document.on_mousedown(press => {
    settle()
    @is_pressing = press.button == 0
  }, capture: true)

  document.on_mouseup(_ => settle(), capture: true)

  // A menu or a drag may swallow the release.
  document.on_mousemove(move => if move.buttons == 0 { settle() }, capture: true)
  document.on_keydown(_ => settle(), capture: true)
}

fn settle() {
  @is_pressing = false

  // Going to another tab or window blurs a field too, but leaves the caret in it.
  if @blurred is none or @blurred == document.active_element { return }

  @blurred = none
  desk.keep_words()
  typed_time.keep_or_refuse()
}
