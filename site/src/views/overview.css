.overview { margin: 0; padding: 0.5rem 1.25rem 1.5rem 0; border-block: 1px solid var(--pale) }

figcaption { margin: 0 0 0.25rem; font-size: 0.75rem; color: var(--gray) }
.caps { margin-inline-end: 0.375rem; color: var(--ink) }

svg { display: block; width: 100%; height: 4.25rem; overflow: visible }

rect { fill: var(--pale); cursor: pointer }

/* The outline keeps a fast cue in sight when a long film makes its bar thinner than a pixel. */
rect.fast { fill: url(#over-the-limit); stroke: url(#over-the-limit); stroke-width: 0.75 }

/* A cue that's too brief is in trouble, however low its bar is. */
rect.brief { fill: var(--trouble); stroke: var(--trouble) }

rect:hover { stroke: var(--ink) }
.under { stop-color: var(--gray) }
.over { stop-color: var(--trouble) }

line { stroke: var(--ink); stroke-width: 0.75; pointer-events: none }
text { font-size: 0.625rem; fill: var(--gray) }
.limit { font-size: 0.75rem; font-weight: 700; fill: var(--ink) }
