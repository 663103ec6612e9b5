import widgets/dialog
import ../desk
import ../listing
import ../sample/sample
import ./copy_dialog { CopyDialog }
import ./paste_dialog { PasteDialog }
import ./shots_dialog { ShotsDialog }

type Showing = nothing | paste | shots | copy_out

pub view Masthead() {
  var showing = Showing.nothing

  <header>
    <h1>"Reading Time"</h1>
    <p class="film-title">{desk.film.title}</p>
    <div>
      <button class="ghost" on.click={open_sample()}>"Sample"</button>
      <button class="ghost" on.click={@showing = :shots}>"Shot changes"</button>
      <button class="ghost" on.click={@showing = :copy_out}>"Copy out"</button>
      <button class="primary" on.click={@showing = :paste}>"Paste cues"</button>
    </div>
  </header>
  match @showing {
    :nothing => {}
    :paste => <PasteDialog on.close={@showing = :nothing}/>
    :shots => <ShotsDialog on.close={@showing = :nothing}/>
    :copy_out => <CopyDialog on.close={@showing = :nothing}/>
  }
  <dialog.ConfirmDialog/>
}

action open_sample() {
  skip if running

  documentary = sample.documentary()
  detail = "“{documentary.title}” is a made-up documentary. A fresh copy will replace the cues in the table."
  if await dialog.confirm("Open the sample?", detail: detail, accept: "Open it") {
    listing.open(documentary)
  }
}
