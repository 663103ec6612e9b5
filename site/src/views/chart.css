.chart { display: block; width: 100%; overflow: visible }

text { font-size: 10px; text-anchor: middle; fill: var(--gray) }

.axis { stroke: var(--pale) }
.cue rect { fill: var(--ink) }
.cue text { fill: var(--paper); font-weight: 700 }
.other rect { fill: var(--pale) }
.other text { fill: var(--ink) }
.offer rect { fill: url(#own-hatching) }
.others-offer rect { fill: url(#others-hatching); opacity: 0.6 }
#own-hatching { fill: var(--trouble) }
#others-hatching { fill: var(--gray) }

.shot line { stroke: var(--gray); stroke-dasharray: 2 1.5 }
.shot path, .shot text { fill: var(--ink) }
.shot text { font-style: italic }

.earliest path { fill: none; stroke: var(--ink) }
.earliest text { fill: var(--ink); font-style: italic }

.silence path, .need path { fill: none; stroke: var(--gray); stroke-width: 0.75 }

/* The outline keeps a figure legible where a shot change runs through it. */
.silence text { stroke: var(--paper); stroke-width: 2.5; paint-order: stroke }

.need rect, .is-short text { fill: var(--trouble) }

.key { display: flex; flex-wrap: wrap; gap: 0.25rem 1.125rem; padding-block: 0.5rem; font-size: 0.75rem; color: var(--gray) }
.key span { display: flex; align-items: center; gap: 0.375rem }
.key span svg { width: 1.25rem }
.patterns { position: absolute; width: 0; height: 0 }
