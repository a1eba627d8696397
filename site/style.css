@import "stet/look";

@palette { color: #0f6b62; gray: warm }

:root {
  --font-size: 0.875rem;
  --radius: 0.6rem;
  --desk: light-dark(#f3f0e9, #121110);
  --caution: light-dark(#8a4b00, #f5bd6b);
  --caution-ground: light-dark(#fff5e0, #33260f);
}

.app { display: grid; grid-template: auto minmax(0, 1fr) / minmax(0, 1fr); height: 100dvh }
main { display: grid; grid-template-columns: clamp(19rem, 23vw, 22rem) clamp(21rem, 25vw, 25rem) minmax(0, 1fr) }

.masthead {
  display: flex;
  align-items: center;
  gap: 0.75rem;
  padding: 0.6rem 1rem;
  border-bottom: 1px solid var(--border);
}

.masthead h1, .masthead p, .pane h2, .pane > p { margin-block: 0 }
.masthead h1 { font-size: 1.05rem }

.logo {
  display: grid;
  flex: none;
  place-items: center;
  width: 2rem;
  height: 2rem;
  border-radius: var(--radius);
  background: var(--primary);
  color: var(--primary-foreground);
}

.pane {
  position: relative;
  display: flex;
  flex-direction: column;
  gap: 0.65rem;
  padding: 1rem;
  overflow-y: auto;
}

.pane > * { flex: none }
.pane + .pane { border-left: 1px solid var(--border) }
.pane h2 { font-size: 0.95rem }
.pane > h2:not(:first-child) { margin-top: 0.6rem }

/* A fix looks the same in the library and in the reply. */
.blocks { gap: 0.35rem }
.blocks > li { padding: 0.35rem 0.45rem 0.35rem 0.1rem; gap: 0.1rem }
.blocks > li:has(.flagged) { background: var(--caution-ground) }
.block { display: flex; flex: 1; align-items: center; gap: 0.15rem; min-width: 0 }
.block > div { flex: 1; min-width: 0; line-height: 1.3; overflow-wrap: anywhere }
.block > svg { margin-right: 0.4rem }
.block .ghost { color: var(--muted-foreground) }
.block b { font-weight: 600 }
.block small { display: flex; flex-wrap: wrap; align-items: center; gap: 0 0.3rem; color: var(--muted-foreground) }

/* In their usual corner, toasts would cover the editor's Save button. */
.toasts { --toasts-inset: 0.4rem auto auto 50%; translate: -50% 0 }

.shared-steps { max-width: min(36rem, 94vw) }
.shared-steps [role="menuitem"] { display: grid; gap: 0; padding-block: 0.3rem; white-space: pre-line }

@media (max-width: 74rem) {
  .app { height: auto }
  main { grid-template-columns: repeat(2, minmax(0, 1fr)) }

  /* The library takes its height from the ticket beside it, and scrolls. */
  .library { contain: size }
  .reply { grid-column: 1 / -1; overflow: visible }
}

@media (max-width: 44rem) {
  main { grid-template-columns: minmax(0, 1fr) }
  .library { grid-row: 2; height: 24rem; border-block: 1px solid var(--border) }
  .pane + .pane { border-left: 0 }
}
