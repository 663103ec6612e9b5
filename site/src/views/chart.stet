// A row's chart. From the top, its lanes are what stops it, silences, cues and the time needed.
import ../desk
import ../drawing/strip { Extent, Label, Strip }
import ../rules/verdict { Verdict }

pub view Chart(cue: Verdict) {
  live drawn =
    strip.lay_out(cue, desk.verdicts, desk.film.shots, earliest: desk.holding_limits.get(cue.at))

  <svg class="chart" viewBox="0 0 400 66" role="img" aria-label={describe(@drawn)}>
    <line class="axis" x1="0" x2={strip.width} y1="44" y2="44"/>
    for i, x in @drawn.second_ticks key i { <line class="axis" x1={x} x2={x} y1="44" y2="47"/> }
    for i, offer in @drawn.others_offers key i { <Bar class="others-offer" extent={offer}/> }
    for i, other in @drawn.others key i {
      <Bar class="other" extent={other.extent} label={other.label}/>
    }
    if cue.offer != cue.span { <Bar class="offer" extent={@drawn.offer}/> }
    <Bar class="cue" extent={@drawn.cue.extent} label={@drawn.cue.label}/>
    for i, shot in @drawn.shots key i {
      <g class="shot">
        <line x1={shot.x} x2={shot.x} y1="11" y2="48"/>
        <path d="M{shot.x} 15 l-3 -4.5 h6 z"/>
        <Caption label={shot.label} y={8}/>
      </g>
    }
    if @drawn.limit is some(limit) {
      <g class="earliest">
        <path d="M{limit.x + 3.0} 11 h-3 V48 h3"/>
        <Caption label={limit.label} y={8}/>
      </g>
    }
    for i, silence in @drawn.silences key i {
      <g class="silence">
        <path d="M{silence.extent.left} 29 v-3 H{silence.extent.right} v3"/>
        <Caption label={silence.label} y={24}/>
      </g>
    }
    <g class="need" class.is-short={@drawn.shortfall is not none}>
      <path d="M{@drawn.need.extent.left} 48 v4 H{@drawn.need.extent.right} v-4"/>
      if @drawn.shortfall is some(short) {
        <rect x={short.left} width={short.width()} y="48" height="4.5"/>
      }
      <Caption label={@drawn.need.label} y={63}/>
    </g>
  </svg>
}

view Bar(extent: Extent, label: Label? = none, ...g) {
  <g ...>
    <rect x={extent.left} width={extent.width()} y="30" height="14"/>
    <Caption label={label} y={41}/>
  </g>
}

view Caption(label: Label?, y: Int) {
  if label is some(shown) { <text x={shown.x} y={y}>{shown.text}</text> }
}

fn describe(drawn: Strip) -> Text {
  silences = drawn.silences.filter_map(mark => mark.label?.text).join(" and ")
  notes = [drawn.cue.label, drawn.need.label] + drawn.shots.map(shot => shot.label)
  held = if drawn.limit is none { "" } else { " The earliest start holds it back." }
  "{notes.filter_map(label => label?.text).join("; ")}. Silence before and after: {silences}.{held}"
}

// Says how to read the charts, and holds the hatching that they all refer to.
pub view ChartKey() {
  sample = Extent { left: 0.0, right: 24.0 }

  <div class="key">
    <svg class="patterns" aria-hidden="true">
      <Hatching id="own-hatching"/>
      <Hatching id="others-hatching"/>
    </svg>
    <KeyEntry name="The cue"><Bar class="cue" extent={sample}/></KeyEntry>
    <KeyEntry name="Its neighbors"><Bar class="other" extent={sample}/></KeyEntry>
    <KeyEntry name="Silence, in seconds">
      <g class="silence"><path d="M1 40 v-5 H23 v5"/></g>
    </KeyEntry>
    <KeyEntry name="Time it can borrow"><Bar class="offer" extent={sample}/></KeyEntry>
    <KeyEntry name="Kept for a neighbor"><Bar class="others-offer" extent={sample}/></KeyEntry>
    <KeyEntry name="Still short">
      <g class="need"><rect width="24" y="35" height="4.5"/></g>
    </KeyEntry>
    <KeyEntry name="Shot change">
      <g class="shot"><line x1="18" x2="18" y1="30" y2="44"/><path d="M18 35 l-4 -5 h8 z"/></g>
    </KeyEntry>
    if desk.standard.most_early is not none {
      <KeyEntry name="Held by the earliest start">
        <g class="earliest"><path d="M21 31 h-4 V43 h4"/></g>
      </KeyEntry>
    }
  </div>
}

view KeyEntry(name: Str, children: view()) {
  <span><svg viewBox="0 30 24 14" aria-hidden="true">children()</svg>{name}</span>
}

view Hatching(id: HtmlName) {
  <pattern id={id} width="3" height="3" patternUnits="userSpaceOnUse" patternTransform="rotate(45)">
    <rect width="1.3" height="3"/>
  </pattern>
}
