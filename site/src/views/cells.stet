// What's in each column of a cue's row.
import ../rules/timecode { seconds }
import ../rules/verdict { Verdict }
import ./chart { Chart }

pub view Cell(cue: Verdict, field: Text) {
  match field {
    "at" => <span class="cue-number">"{cue.number()}"</span>
    "times" => <small>"{timecode.write(cue.span.start)} {timecode.write(cue.span.end)}"</small>
    "words" => "{cue.words}"
    "chart" => <Chart cue={cue}/>
    "pace" => <Pace cue={cue}/>
    "excess" => <Excess cue={cue}/>
    else => <Advice cue={cue}/>
  }
}

view Pace(cue: Verdict) {
  <div>
    <span class="figure pace" class.trouble={cue.is_too_fast()}>{cue.pace_text()}</span>
    <small>{cue.characters.with_noun("char", "chars")}</small>
  </div>
}

view Excess(cue: Verdict) {
  <div>
    if cue.excess > 0 {
      <span class="figure excess trouble">"{cue.excess}"</span>
      <small>"room for {cue.characters - cue.excess}"</small>
    } else {
      <span class="figure excess">
        if cue.is_too_fast() { "0" } else { "–" }
      </span>
    }
  </div>
}

view Advice(cue: Verdict) {
  earlier = cue.span.start - cue.offer.start
  later = cue.offer.end - cue.span.end

  <div class="advice">
    match cue.remedy {
      :leave => <i>"Reads in time"</i>
      :stretch => <b>"Stretch"</b>
      :rewrite => <b>
        if earlier + later > 0 { "Rewrite & stretch" } else { "Rewrite" }
      </b>
    }
    if earlier > 0 { <small>"in {seconds(earlier)} s sooner"</small> }
    if later > 0 { <small>"out {seconds(later)} s later"</small> }
    if cue.is_too_fast() and earlier + later == 0 { <small>"no time to borrow"</small> }
  </div>
}
