article { font-size: 0.95rem; line-height: 1.4rem; overflow-wrap: anywhere }
p { margin: 0 0 0.75rem; white-space: pre-wrap }
p:last-child { margin: 0 }
ul, ol, li { margin: 0; padding: 0; list-style: none }
ol { margin-bottom: 1rem }
h3 { margin: 0; padding-block: 0.9rem 0.4rem; font: inherit; font-weight: 700 }

.line { display: flex }
.words, .count, .screen { padding-block: 0.3rem }
.words { flex: 1; min-width: 0 }
.count { flex: none; min-width: 2rem; font-weight: 700; font-variant-numeric: tabular-nums }
.navigation { color: var(--muted-foreground) }
.navigation .count { font-weight: 400 }
.words, .count { transition: opacity 0.15s }
.dimmed .words, .dimmed .count { opacity: 0.3 }
.instruction { margin-right: 0.5rem; white-space: pre-line }

/* The notes stay out of a selection, so that copying by hand doesn't send them. */
.badge, .screen, .screens-title { user-select: none }
.screens-title { width: 7.5rem; margin-left: auto; color: var(--muted-foreground); font-size: 0.75rem }

.screen {
  flex: none;
  width: 8.25rem;
  margin-left: 0.75rem;
  padding-left: 1.7rem;
  border-left: 1px dashed var(--border);
  color: var(--muted-foreground);
  font-size: 0.75rem;
}

.arrival { padding-left: 0.75rem; color: var(--primary-text); font-weight: 600 }

@media (max-width: 44rem) {
  .screen { display: none }
  .screens-title { visibility: hidden }
}
