.step-editor { display: grid; flex: 1; gap: 0.5rem; min-width: 0; padding-block: 0.25rem }
.wording { display: grid; grid-template-columns: 1.5rem minmax(0, 1fr) auto; align-items: center }
.wording textarea { width: 100%; min-height: 0; resize: none }

.settings, .setups { margin-inline: 1.5rem 2rem }
.settings { display: grid; grid-template-columns: repeat(3, minmax(0, 1fr)) auto; align-items: end; gap: 0.5rem }
.settings label { gap: 0.1rem; color: var(--muted-foreground); font-size: 0.78rem }
.settings select { width: 100% }
.settings .sharing { gap: 0.4rem; padding: 0 0 0.45rem 0.4rem; color: inherit; font-size: inherit }

.setups { justify-content: space-between }
.setups label { color: var(--muted-foreground); font-size: 0.78rem }
.toggles { gap: 0.25rem 0.9rem }

@media (max-width: 44rem) {
  .settings, .setups { margin-inline: 0 }
  .settings { grid-template-columns: repeat(2, minmax(0, 1fr)) }
}
