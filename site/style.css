@import "stet/look";

@palette { color: #0f6b62; gray: warm }

:root {
  --font-size: 0.875rem;
  --radius: 0.6rem;
  --desk: light-dark(#f3f0e9, #121110);
}

.app { display: grid; grid-template: auto minmax(0, 1fr) / minmax(0, 1fr); height: 100dvh }
main { display: grid; grid-template-columns: 23rem minmax(0, 1fr) }

.masthead {
  display: flex;
  align-items: center;
  gap: 0.75rem;
  padding: 0.6rem 1rem;
  border-bottom: 1px solid var(--border);
}

.masthead h1 { font-size: 1.05rem }

.logo {
  display: grid;
  flex: none;
  place-items: center;
  width: 2rem;
  height: 2rem;
  border-radius: var(--radius);
  background: var(--primary);
  color: var(--primary-foreground);
}

.pane {
  position: relative;
  display: flex;
  flex-direction: column;
  gap: 0.65rem;
  padding: 1rem;
  overflow-y: auto;
}

.pane > * { flex: none }
.pane + .pane { border-left: 1px solid var(--border) }
.pane h2 { font-size: 0.95rem }
.pane > h2:not(:first-child) { margin-top: 0.6rem }

@media (max-width: 70rem) {
  .app { height: auto }
  main { grid-template-columns: minmax(0, 1fr) }
  .pane { overflow: visible }
}
