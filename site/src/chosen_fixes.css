.tray {
  position: relative;
  border: 1px dashed var(--input);
  border-radius: calc(var(--radius) + 0.25rem);
  background: var(--desk);
}

/* The hint lies over the list's padding, so that a fix can be dropped on it. */
.tray .blocks { padding: 0.4rem 0.4rem 2.4rem }
.tray p { position: absolute; margin: 0; inset: auto 0 0.6rem; font-size: 0.8rem; text-align: center; pointer-events: none }
.tray:not(:has(.chosen)) p { inset: 0; align-content: center }

.flagged { color: var(--caution) }
.flagged small { color: inherit }
.add-need, .only-this { margin-top: 0.25rem }
