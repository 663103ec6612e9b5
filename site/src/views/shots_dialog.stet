import widgets/dialog
import ../desk
import ../rules/shot_list
import ./settings { RateField }

pub view ShotsDialog(on.close) {
  var typed = shot_list.write(desk.film.shots)
  var seen = desk.film.shots
  var problem = ""

  fn submit() {
    shots = shot_list.read(@typed, rate: desk.standard.rate) catch e {
      @problem = e.message()
      return
    }

    if desk.film.shots != @seen {
      @seen = desk.film.shots
      @problem =
        "Another tab has changed the film or its shot changes. Press again to use these anyway."
      return
    }

    desk.set_shots(shots)
    on.close()
  }

  <dialog.AlertDialog
    aria-label="Where the picture cuts"
    class="transfer slim"
    on.close={on.close()}
  >
    <form on.submit={submit()}>
      <h2>"Where the picture cuts"</h2>
      <p>"No stretch crosses these times. Add the end of the film to stop the last cue there."</p>
      <ShotsField text={edit @typed}/>
      <RateField on.change={@problem = ""}/>
      if not @problem.is_empty() { <p role="alert" class="trouble">{@problem}</p> }
      <footer>
        <button type="button" on.click={on.close()}>"Cancel"</button>
        <button class="primary">"Use these times"</button>
      </footer>
    </form>
  </dialog.AlertDialog>
}

pub view ShotsField(edit text: Text) {
  <label>
    "Shot changes, one a line"
    <textarea
      spellcheck="false"
      placeholder="00:00:04,200\n1:02.5\n00:01:10:12\n(optional)"
      value={edit @text}
    ></textarea>
  </label>
}
