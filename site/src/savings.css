.savings {
  display: grid;
  grid-template-columns: auto auto minmax(0, 1fr);
  align-items: center;
  gap: 0.15rem 0.75rem;
}

b { text-align: right }
.strip { display: flex }
.strip i { flex: 1; height: 0.85rem; clip-path: inset(0 6% round 3px) }

ul { display: flex; flex-wrap: wrap; grid-column: 1 / -1; gap: 0 1rem; margin: 0.2rem 0; padding: 0 }
li { display: flex; align-items: center; gap: 0.35rem; margin: 0; color: var(--muted-foreground); font-size: 0.78rem }
li i { width: 0.6rem; height: 0.6rem; border-radius: 2px }

.sign-in { background: light-dark(#3b3733, #e8e3dc) }
.travel { background: light-dark(#c2bbb0, #5d5750) }
.shareable { background: light-dark(#6fc2b5, #8ddccf) }
.own { background: light-dark(#0f6b62, #228f83) }
