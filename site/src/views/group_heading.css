.group td { padding: 1rem 0.625rem 0.5rem; border-bottom: 1px solid var(--ink) }

div { display: flex; flex-wrap: wrap; align-items: center; gap: 0.25rem 1rem; min-height: 2rem }
p { margin: 0; font: italic 1.0625rem var(--serif); color: var(--gray) }

.fold { display: flex; align-items: center; gap: 0.375rem; width: auto; font: 700 1.5rem var(--serif) }
.primary { margin-inline-start: auto }
