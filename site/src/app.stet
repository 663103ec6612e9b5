import widgets/toasts
import ./views/chart { ChartKey }
import ./views/cue_table { CueTable }
import ./views/lead { Lead }
import ./views/masthead { Masthead }
import ./views/method { Method }
import ./views/overview { Overview }
import ./views/toolbar { Toolbar }
import ./views/undo_keys

view Page() {
  <main on.keydown={undo_keys.press(event)}>
    <Masthead/>
    <Lead/>
    <Overview/>
    <ChartKey/>
    <Toolbar/>
    <CueTable/>
    <Method/>
    <toasts.ToastList/>
  </main>
}
