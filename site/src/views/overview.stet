// Where in the film the trouble is. The table has all of this too, so it needs no keys of its own.
import ../desk
import ../drawing/skyline
import ../listing
import ../rules/verdict { Verdict }

live reel = skyline.reel_of(desk.verdicts)

pub view Overview() {
  live limit = skyline.height_of(desk.standard.speed)

  <figure class="overview">
    <figcaption>
      <span class="caps">"The whole film"</span>
      " Each bar is a cue, as tall as it is fast. Pick one to go to its row."
    </figcaption>
    <svg role="img" aria-label="The speed of every cue, against the reading speed">
      // Whatever rises above the reading speed is painted as trouble.
      <linearGradient
        id="over-the-limit"
        gradientUnits="userSpaceOnUse"
        x1="0"
        x2="0"
        y1="100%"
        y2="0"
      >
        <stop class="under" offset="{@limit}%"/>
        <stop class="over" offset="{@limit}%"/>
      </linearGradient>
      for cue in desk.verdicts { <CueBar cue={cue}/> }
      <line x1="0" x2="100%" y1="{100.0 - @limit}%" y2="{100.0 - @limit}%"/>
      <text class="limit" x="100%" y="{100.0 - @limit}%" dx="5" dy="4">
        "{desk.standard.speed}"
      </text>
      for tick in skyline.ticks(@reel) {
        <text x="{tick.left}%" y="100%" dy="13">{tick.label}</text>
      }
    </svg>
  </figure>
}

view CueBar(cue: Verdict) {
  bar = skyline.bar(cue, @reel)
  brevity = if cue.is_too_brief { ", and too brief" } else { "" }

  <rect
    role="presentation"
    class.fast={cue.is_too_fast()}
    class.brief={cue.is_too_brief}
    x="{bar.left}%"
    y="{100.0 - bar.height}%"
    width="{bar.width}%"
    height="{bar.height}%"
    on.click={listing.go_to(cue.at)}
  >
    <title>"Cue {cue.number()}, at {cue.pace_text()} a second{brevity}"</title>
  </rect>
}
