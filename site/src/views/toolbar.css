.toolbar {
  position: sticky;
  top: 0;
  z-index: 5;
  display: flex;
  align-items: center;
  gap: 0.5rem;
  height: var(--toolbar-height);
  background: var(--paper);
  border-top: 2px solid var(--ink);
  white-space: nowrap;
}

.line { display: flex; gap: inherit; min-width: 0 }
.line:first-child { flex-shrink: 0 }
.line:last-child { flex-grow: 1 }
.orders { display: flex }
.orders button + button { margin-inline-start: -1px }
.steps { display: flex; margin-inline-start: auto }
.find { width: 11rem; min-width: 0 }

button[aria-pressed="true"] { background: var(--ink); color: var(--paper); border-color: var(--ink) }

@media (width < 62rem), (width < 76rem) and (pointer: coarse) {
  .toolbar { flex-wrap: wrap; align-content: center; gap: 0.375rem }
  .line { flex: 1 1 100% }
}

/* On a phone these buttons keep their icons, and only a screen reader gets their words. */
@media (width < 40rem) {
  button span { position: absolute; width: 1px; overflow: hidden; clip-path: inset(50%) }
}
