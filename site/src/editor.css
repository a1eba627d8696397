.editor {
  display: flex;
  flex-direction: column;
  gap: 0;
  width: 54rem;
  max-width: calc(100vw - 1rem);
  max-height: calc(100dvh - 2rem);
  padding: 0;
}

h2, footer, .fields { margin: 0; padding: 0.9rem min(1.5rem, 3vw) }
h2 { border-bottom: 1px solid var(--border) }
h3 { margin: 0.3rem 0 0; font-size: 1rem }

.fields { display: grid; grid: auto-flow max-content / minmax(0, 1fr); gap: 0.8rem; overflow-y: auto }
.naming { display: grid; grid-template-columns: minmax(0, 1fr) 8.5rem; gap: 0.6rem }
.cues, .links > div { display: grid; grid-template-columns: minmax(0, 1fr); gap: 0.3rem }
.links { display: grid; grid-template-columns: repeat(auto-fit, minmax(min(18rem, 100%), 1fr)); align-items: start; gap: 0.6rem }

footer { display: flex; flex-wrap: wrap; align-items: center; gap: 0.5rem; border-top: 1px solid var(--border) }
footer p { flex: auto; max-height: 8rem; margin: 0; overflow-y: auto; overflow-wrap: anywhere; text-align: right }
footer div { flex: 0 0 100% }
footer div:empty { position: absolute }
