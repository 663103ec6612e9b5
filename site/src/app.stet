import widgets/shortcuts { Command }
import widgets/toasts
import ./desk
import ./views/chart { ChartKey }
import ./views/cue_table { CueTable }
import ./views/lead { Lead }
import ./views/masthead { Masthead }
import ./views/method { Method }
import ./views/overview { Overview }
import ./views/toolbar { Toolbar }

type Step = back | forward

const commands = [
  Command { id: Step.back, label: "Undo", keys: "mod+z" },
  Command { id: Step.forward, label: "Redo", keys: "mod+shift+z" },
]

view Page() {
  var listener = shortcuts.Listener()

  fn press(event: KeyEvent) {
    step = @listener.press(event, commands) else return
    if step == :back { desk.undo() } else { desk.redo() }
  }

  <main on.keydown={press(event)}>
    <Masthead/>
    <Lead/>
    <Overview/>
    <ChartKey/>
    <Toolbar/>
    <CueTable/>
    <Method/>
    <toasts.ToastList/>
  </main>
}
