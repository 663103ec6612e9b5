header {
  display: flex;
  flex-wrap: wrap;
  align-items: baseline;
  gap: 0.5rem 1rem;
  padding-block: 0.875rem 0.625rem;
  border-bottom: 4px double var(--ink);
}

header div { display: flex; flex-wrap: wrap; gap: 0.125rem }

h1 { font: 700 1.25rem var(--serif); letter-spacing: 0.14em; text-transform: uppercase }

.film-title {
  flex: 1 1 6rem;
  margin: 0;
  overflow: hidden;
  font: italic 1.0625rem var(--serif);
  color: var(--gray);
  text-overflow: ellipsis;
  white-space: nowrap;
}

@media (width < 30rem) {
  header div { flex: 1 1 100%; justify-content: space-between }
  button { padding-inline: 0.375rem }
}
