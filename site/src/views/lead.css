.lead {
  display: grid;
  grid-template-columns: 1fr 18rem;
  align-items: center;
  gap: 1.5rem;
  padding-block: 1.125rem;
}

h2 {
  font: 700 clamp(1.875rem, 4.2vw, 3.375rem) / 1.05 var(--serif);
  font-variant-numeric: lining-nums;
  letter-spacing: -0.02em;
}

.deck { margin-top: 0.5rem; font: italic 1.25rem/1.3 var(--serif); color: var(--gray) }

.standard { display: grid; padding-inline-start: 1.5rem; border-inline-start: 1px solid var(--pale) }
.standard p { font: 1rem/1.1 var(--serif) }
.standard b { font-size: 2rem }
.standard input { width: 100%; accent-color: var(--ink) }

@media (width < 44rem) {
  .lead { grid-template-columns: 1fr; gap: 1rem }
  .standard { padding: 0; border: 0 }
}
