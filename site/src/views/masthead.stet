import ../desk
import ./copy_dialog { CopyDialog }
import ./paste_dialog { PasteDialog }
import ./sample_dialog { SampleDialog }
import ./shots_dialog { ShotsDialog }

type Showing = nothing | sample | paste | shots | copy_out

pub view Masthead() {
  var showing = Showing.nothing

  <header>
    <h1>"Reading Time"</h1>
    <p class="film-title">{desk.film.title}</p>
    <div>
      <button class="ghost" on.click={@showing = :sample}>"Sample"</button>
      <button class="ghost" on.click={@showing = :shots}>"Shot changes"</button>
      <button class="ghost" on.click={@showing = :copy_out}>"Copy out"</button>
      <button class="primary" on.click={@showing = :paste}>"Paste cues"</button>
    </div>
  </header>
  match @showing {
    :nothing => {}
    :sample => <SampleDialog on.close={@showing = :nothing}/>
    :paste => <PasteDialog on.close={@showing = :nothing}/>
    :shots => <ShotsDialog on.close={@showing = :nothing}/>
    :copy_out => <CopyDialog on.close={@showing = :nothing}/>
  }
}
