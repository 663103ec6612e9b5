.toolbar {
  position: sticky;
  top: 0;
  z-index: 5;
  display: flex;
  align-items: center;
  gap: 0.5rem;
  height: var(--toolbar-height);
  background: var(--paper);
  border-top: 2px solid var(--ink);
  white-space: nowrap;
}

.orders { display: flex }
.orders button + button { margin-inline-start: -1px }
.steps { display: flex; margin-inline-start: auto }
.find { width: 11rem }

button[aria-pressed="true"] { background: var(--ink); color: var(--paper); border-color: var(--ink) }
