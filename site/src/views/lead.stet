// The state of the film as a headline, beside the standard that it's judged by.
import ../desk
import ../rules/reading { fastest, slowest }
import ../rules/standard { Standard }
import ../rules/verdict { Tally }
import ./settings { Settings }

pub view Lead() {
  <section class="lead">
    <hgroup>
      <Headline tally={desk.tally}/>
      <p class="deck">{deck(desk.tally)}</p>
    </hgroup>
    <StandardFields/>
  </section>
}

view Headline(tally: Tally) {
  <h2>
    if tally.too_fast() == 0 {
      "Every subtitle can be read in time"
    } else {
      <span class="trouble">{tally.too_fast().with_commas()}</span>
      " of {tally.cues.with_noun("subtitle", "subtitles")} "
      if tally.too_fast() == 1 { "goes by too fast" } else { "go by too fast" }
    }
  </h2>
}

fn deck(tally: Tally) -> Text {
  (easy, hard) = (tally.to_stretch.with_commas(), tally.to_rewrite.with_commas())
  loss = tally.excess.with_noun("character", "characters")
  if tally.to_retime > 0 {
    cures = if tally.to_stretch == 0 { "isn't enough" } else { "would cure {easy}" }
    cuts = if tally.to_rewrite == 0 { "" } else { "{hard} to rewrite, with {loss} to go, and " }
    return "Spare time nearby {cures}. That leaves {cuts}{tally.to_retime.with_commas()} to retime."
  }

  match (tally.to_stretch, tally.to_rewrite) {
    (0, 0) => "Nothing is left to stretch or to cut. The cues are ready to copy out."
    (_, 0) => "Spare time nearby is enough, and not a word has to change."
    (0, _) => "Spare time nearby isn't enough: {loss} must go."
    (_, 1) => "Spare time nearby would cure {easy}. The other must lose {loss}."
    else => "Spare time nearby would cure {easy}. The other {hard} must lose {loss} between them."
  }
}

view StandardFields() {
  <div class="standard">
    <label for="speed" class="caps">"Reading speed"</label>
    <p><b>"{desk.standard.speed}"</b> " characters a second"</p>
    <input
      id="speed"
      type="range"
      min={slowest}
      max={fastest}
      value={desk.standard.speed}
      on.input={desk.set_standard(Standard { ..desk.standard, speed: value })}
    />
    <Settings/>
  </div>
}
