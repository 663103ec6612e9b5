small { display: block; font-size: 0.6875rem; line-height: 1.3; color: var(--gray) }
small.trouble { color: var(--trouble) }

.cue-number { font: 1rem var(--serif); color: var(--gray) }
.figure { font: 1.25rem/1.2 var(--serif); color: var(--gray) }
.figure.trouble { font-weight: 700; color: var(--trouble) }

.advice b, .advice i { font-family: var(--serif); font-size: 0.875rem; white-space: nowrap }
.advice i { color: var(--gray) }

@media (width < 26rem) {
  .advice b, .advice i { display: block; line-height: 1.2; white-space: normal }
}

.advice button {
  min-height: 1.5rem;
  margin-bottom: 0.125rem;
  padding: 0 0.5rem;
  border: 1px solid var(--ink);
  background: none;
  font: 700 0.875rem var(--serif);
}

.advice button:hover { background: var(--ink); color: var(--paper) }
