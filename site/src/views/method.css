footer {
  margin-top: 2rem;
  padding-top: 1rem;
  border-top: 4px double var(--ink);
  columns: 3 16rem;
  column-gap: 2.5rem;
  column-rule: 1px solid var(--pale);
}

p { margin: 0 0 0.75rem; break-inside: avoid; font: 0.9375rem/1.4 var(--serif); color: var(--gray) }
b { color: var(--ink) }
