// A cue's words, to rewrite in place.
import ../desk
import ../listing
import ../rules/characters
import ../rules/verdict { Verdict }

pub view WordsField(cue: Verdict) {
  fn move_on(event: KeyEvent) {
    // A phone has no Shift+Enter, so there Enter has to make the new line.
    if Window.matches_media("(pointer: coarse)") { return }
    event.prevent_default()
    desk.keep_draft()
    if listing.next_to_rewrite(cue.at) is some(next) { listing.go_to(next) }
  }

  (within, excess) = characters.split_after(cue.words, cue.characters - cue.excess)

  <div class="words">
    // A textarea can't mark part of its text, so an invisible copy behind it carries the mark.
    <div class="backdrop" dir="auto" aria-hidden="true">{within}<mark>{excess}</mark>" "</div>
    <textarea
      id="words-{cue.number()}"
      aria-label="Words of cue {cue.number()}"
      dir="auto"
      rows="1"
      value={cue.words}
      on.input={desk.type_words(cue.at, value)}
      on.blur={desk.keep_draft()}
      on.keydown.enter={move_on(event)}
      on.keydown.escape={desk.drop_draft()}
    ></textarea>
    <small>"Enter: next to rewrite · Shift+Enter: new line · Esc: cancel"</small>
  </div>
}
