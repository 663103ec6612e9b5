import browser
import widgets/dialog
import widgets/toasts
import ../desk
import ../rules/srt

pub view CopyDialog(on.close) {
  live text = srt.write_cues(desk.film.cues)

  action copy_all() {
    skip if running

    if await Clipboard.write(@text) {
      toasts.show("Copied {desk.tally.cues.with_noun("cue", "cues")}.")
    } else {
      toasts.show("This browser wouldn't copy them. Select the text, or download it.", kind: :error)
    }
  }

  <dialog.Dialog aria-label="The cues as they stand" class="transfer" on.close={on.close()}>
    <form on.submit={copy_all()}>
      <h2>"The cues as they stand"</h2>
      if desk.tally.too_fast() > 0 {
        <p class="trouble">
          "{desk.tally.too_fast().with_noun("cue is", "cues are")} still too fast."
        </p>
      }
      <textarea aria-label="SRT to copy" readonly value={@text}></textarea>
      <footer>
        <button type="button" on.click={on.close()}>"Close"</button>
        <button type="button" on.click={Files.download(File([@text], "{desk.film.title}.srt"))}>
          "Download"
        </button>
        <button class="primary" autofocus>"Copy"</button>
      </footer>
    </form>
  </dialog.Dialog>
}
