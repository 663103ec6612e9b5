import widgets/dialog
import ../listing
import ../sample/sample
import ./paste_dialog { ReplacementWarning }

pub view SampleDialog(on.close) {
  live documentary = sample.documentary()

  fn submit() {
    listing.open(@documentary)
    on.close()
  }

  <dialog.AlertDialog
    aria-label="Open the sample?"
    aria-describedby="sample-detail"
    class="transfer slim"
    on.close={on.close()}
  >
    <form on.submit={submit()}>
      <h2>"Open the sample?"</h2>
      <div id="sample-detail" class="stack">
        <p>
          "“{@documentary.title}” is a made-up documentary. "
          "A fresh copy will replace the cues in the table."
        </p>
        <ReplacementWarning/>
      </div>
      <footer>
        <button type="button" on.click={on.close()}>"Cancel"</button>
        <button class="primary">"Open it"</button>
      </footer>
    </form>
  </dialog.AlertDialog>
}
