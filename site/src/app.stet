import widgets/toasts
import ./desk
import ./views/chart { ChartKey }
import ./views/cue_table { CueTable }
import ./views/lead { Lead }
import ./views/leaving
import ./views/masthead { Masthead }
import ./views/method { Method }
import ./views/overview { Overview }
import ./views/short_gaps { ShortGaps }
import ./views/toolbar { Toolbar }
import ./views/undo_keys

task report_loss {
  run while desk.has_lost_film

  // Only a toast that has a button goes when its task is stopped.
  news = "Your saved film couldn't be read. This is the sample."
  _ = await toasts.show_with_button(news, "OK", kind: :error, duration: 0s)
}

view Page() {
  <main on.mount={leaving.follow_presses()} on.keydown={undo_keys.press(event)}>
    <Masthead/>
    <Lead/>
    <Overview/>
    <ChartKey/>
    <Toolbar/>
    <ShortGaps/>
    <CueTable/>
    <Method/>
    <toasts.ToastList/>
  </main>
}
