.words { position: relative; width: calc(100% + 0.75rem); margin-inline: -0.375rem }

/* The field and its backdrop have to wrap alike. */
.backdrop, textarea {
  padding: 0.125rem 0.375rem;
  font: 1rem/1.25 var(--serif);
  text-align: start;
  white-space: pre-wrap;
  overflow-wrap: anywhere;
}

.backdrop, mark { color: transparent }

mark {
  padding: 0;
  background: color-mix(in srgb, var(--trouble) 14%, transparent);
  box-shadow: 0 1px var(--trouble);
}

textarea {
  position: absolute;
  inset: 0;
  width: 100%;
  height: 100%;
  min-height: 0;
  max-height: none;
  overflow: hidden;
  border: 0;
  background: none;
  resize: none;
}

textarea:hover { outline: 1px solid var(--pale) }
textarea:focus { outline: 1px solid var(--ink) }

small { position: absolute; display: none; margin-top: 1px; font-size: 0.625rem; line-height: 1.3; color: var(--gray); white-space: nowrap }

@media not (pointer: coarse) {
  .words:focus-within small { display: block }
}
