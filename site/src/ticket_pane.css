.pair { display: grid; grid-template-columns: 2fr 3fr; gap: 0.6rem }
.pair input { min-width: 0; width: 100% }

.choice { display: grid; grid-template-columns: 3rem 1fr; align-items: center; font-weight: 500 }
.segmented { display: flex; width: 100% }
.segmented button { flex: 1; padding-inline: 0.25rem; white-space: nowrap }
.segmented [aria-pressed="true"] { background: var(--primary); color: var(--primary-foreground) }

textarea { min-height: 3.4rem; max-height: 9rem }

.suggestions { display: flex; flex-wrap: wrap; align-items: center; gap: 0.35rem 0.5rem }
.suggestions button { border-radius: 1rem; color: var(--primary-text); white-space: normal }
