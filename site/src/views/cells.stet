// What's in each column of a cue's row.
import ../desk
import ../rules/timecode { seconds }
import ../rules/verdict { Verdict }
import ./chart { Chart }
import ./time_fields { TimeFields }
import ./words_field { WordsField }

// The table may have placed the row by an older verdict, so a cell looks up the one that's current.
pub view Cell(placed: Verdict, field: Text) {
  live current = desk.verdicts.get(placed.at)

  cue = @current else return

  match field {
    "at" => <span class="cue-number">"{cue.number()}"</span>
    "times" => <TimeFields cue={cue}/>
    "words" => <WordsField cue={cue}/>
    "chart" => <Chart cue={cue}/>
    "pace" => <Pace cue={cue}/>
    "excess" => <Excess cue={cue}/>
    else => <Advice cue={cue}/>
  }
}

view Pace(cue: Verdict) {
  <div>
    <span class="figure pace" class.trouble={cue.is_too_fast()}>{cue.pace_text()}</span>
    <small>{cue.characters.with_noun("char", "chars")}</small>
    if cue.is_too_brief { <small class="trouble">"too brief"</small> }
  </div>
}

view Excess(cue: Verdict) {
  <div>
    if cue.excess > 0 {
      <span class="figure excess trouble">"{cue.excess}"</span>
      <small>"room for {cue.characters - cue.excess}"</small>
    } else {
      <span class="figure excess">
        if cue.remedy == :stretch { "0" } else { "–" }
      </span>
    }
  </div>
}

view Advice(cue: Verdict) {
  earlier = cue.span.start - cue.offer.start
  later = cue.offer.end - cue.span.end

  // This takes the focus when the button goes, so that Tab carries on from here.
  <div class="advice" tabindex="-1">
    match cue.remedy {
      :leave => <i>"Reads in time"</i>
      :stretch => <button
        aria-label="Stretch cue {cue.number()}"
        on.click={desk.stretch_alone(cue.at)}
      >
        "Stretch"
      </button>
      :rewrite => <b>
        if earlier + later > 0 { "Rewrite & stretch" } else { "Rewrite" }
      </b>
      :retime => <b>"Retime"</b>
    }
    if earlier > 0 { <small>"in {seconds(earlier)} s sooner"</small> }
    if later > 0 { <small>"out {seconds(later)} s later"</small> }
    if cue.remedy == :rewrite and earlier + later == 0 { <small>"no time to borrow"</small> }
    if cue.remedy == :retime { <small>"too little to borrow"</small> }
  </div>
}
