input {
  display: block;
  width: 5.5rem;
  height: 1.375rem;
  min-height: 0;
  margin-inline-start: -0.25rem;
  padding: 0 0.25rem;
  max-width: none;
  border: 0;
  background: none;
  font-size: 0.75rem;
  color: var(--gray);
}

input:hover { outline: 1px solid var(--pale) }
input:focus { outline: 1px solid var(--ink); color: var(--ink) }
