import uploads
import widgets/dialog
import widgets/toasts
import ../desk
import ../listing
import ../rules/film { Film }
import ../rules/shot_list
import ../rules/srt
import ./settings { RateField }
import ./shots_dialog { ShotsField }

const example = "1\n00:00:01,000 --> 00:00:03,500\nThe words of the first cue."

data Form { title: Text = "", cues: Text = "", shots: Text = "" }

// This outlasts the dialog, so a stray click outside it loses nothing.
var form = Form {}

pub view PasteDialog(on.close) {
  var problem = ""

  fn submit() {
    cues = srt.read_cues(@form.cues) catch e { return complain("Cues. {e.message()}") }
    shots = shot_list.read(@form.shots, rate: desk.standard.rate) catch e {
      return complain("Shot changes. {e.message()}")
    }

    if cues.is_empty() { return complain("Paste at least one cue.") }

    listing.open(
      Film(if @form.title.is_blank() { "Untitled" } else { @form.title.trim() }, cues, shots)
    )
    toasts.show("Opened {cues.size.with_noun("cue", "cues")}. Undo brings back the last film.")
    @form = Form {}
    on.close()
  }

  fn complain(text: Str) { @problem = text }

  action load(files: List<File>) {
    restart if running

    file = files.first() else return
    text = await Files.read_text(file) else return complain("That file isn't UTF-8 text.")
    @form.cues = text
    @form.title = Files.name(file).cut_last('.').0
    @problem = ""
  }

  <dialog.Dialog aria-label="Your cues" class="transfer" on.close={on.close()}>
    <uploads.DropZone on.files={load(value)}>
      <form on.submit={submit()}>
        <h2>"Your cues"</h2>
        <ReplacementWarning/>
        <div class="pair">
          <label>
            "Cues, as SRT"
            <textarea
              autofocus
              spellcheck="false"
              placeholder={example}
              value={edit @form.cues}
            ></textarea>
          </label>
          <ShotsField text={edit @form.shots}/>
        </div>
        <div class="pair">
          <label>"Title" <input placeholder="Untitled" value={edit @form.title}/></label>
          <RateField on.change={@problem = ""}/>
        </div>
        if not @problem.is_empty() { <p role="alert" class="trouble">{@problem}</p> }
        <footer>
          <uploads.FileButton accept=".srt,.txt" multiple={false} on.files={load(value)}>
            "Choose an SRT file"
          </uploads.FileButton>
          <button type="button" on.click={on.close()}>"Cancel"</button>
          <button class="primary">"Open these cues"</button>
        </footer>
      </form>
    </uploads.DropZone>
  </dialog.Dialog>
}

// Only one film is kept, so one that's been replaced is gone after a reload.
pub view ReplacementWarning() {
  if not desk.is_unchanged_sample {
    <p class="trouble">
      "This will replace “{desk.film.title}”. Copy it out first if you want to keep it."
    </p>
  }
}
