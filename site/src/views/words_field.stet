// A cue's words, to rewrite in place.
import ../desk
import ../listing
import ../rules/characters
import ../rules/tidying
import ../rules/verdict { Verdict }
import ./leaving
import ./undo_keys

pub view WordsField(cue: Verdict) {
  fn move_on(event: KeyEvent) {
    // A phone has no Shift+Enter, so there Enter has to make the new line.
    if Window.matches_media("(pointer: coarse)") { return }
    event.prevent_default()
    desk.keep_words()
    if listing.next_to_rewrite(cue.at) is some(next) { listing.go_to(next) }
  }

  // The verdict is on the words as they'd be kept, but the field mustn't be tidied under the caret.
  typed = desk.typed_words(cue.at) else cue.words
  (_, must_go) = characters.split_after(cue.words, cue.characters - cue.excess)
  (within, excess) = tidying.split_typed(typed, must_go)

  <div class="words">
    // A textarea can't mark part of its text, so an invisible copy behind it carries the mark.
    <div class="backdrop" dir="auto" aria-hidden="true">{within}<mark>{excess}</mark>" "</div>
    <textarea
      id="words-{cue.number()}"
      aria-label="Words of cue {cue.number()}"
      dir="auto"
      rows="1"
      value={typed}
      on.input={desk.type_words(cue.at, value)}
      on.blur={leaving.leave_field(event.handle)}
      on.beforeinput={undo_keys.limit_browser_history(
        event.handle,
        desk.typed_words(cue.at),
        desk.film.cues[cue.at].words,
      )}
      on.keydown={undo_keys.press_in_field(event, desk.typed_words(cue.at))}
      on.keydown.enter={move_on(event)}
      on.keydown.escape={desk.drop_words()}
    ></textarea>
    <small>"Enter: next to rewrite · Shift+Enter: new line · Esc: cancel"</small>
  </div>
}
