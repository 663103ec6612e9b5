.settings { display: grid; gap: 0.125rem }
.settings label { display: flex; align-items: center; justify-content: space-between; gap: 0.5rem; font-size: 0.75rem; font-weight: 400; color: var(--gray) }
.settings select { width: 7.5rem; min-height: 1.625rem; padding-block: 0; font-size: inherit }
