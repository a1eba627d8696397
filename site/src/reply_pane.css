.reply { background: var(--desk); padding: 0 1.5rem 1.5rem }
.reply > :global(*) { width: 100%; max-width: 58rem; margin-inline: auto }

header {
  position: sticky;
  top: 0;
  z-index: 3;
  display: flex;
  align-items: center;
  flex-wrap: wrap;
  gap: 0.5rem;
  padding-block: 0.75rem 0.4rem;
  background: var(--desk);
}

header > :global(:first-child) { margin-right: auto }

.showing-only { display: flex; align-items: center; justify-content: space-between; gap: 0.75rem }
.showing-only div { display: grid; overflow-wrap: anywhere }
.showing-only button { flex: none }

.alert { overflow-wrap: anywhere }

.paper {
  padding: 1.5rem 1.75rem;
  border: 1px solid var(--border);
  border-radius: var(--radius);
  background: var(--card);
}

pre { margin: 0; padding: 0; border: 0; background: none; white-space: pre-wrap; overflow-wrap: anywhere }

@media (max-width: 44rem) {
  .reply { padding-inline: 0.75rem }
  .paper { padding: 1rem 0.75rem }
}
