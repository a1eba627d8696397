.color-0 { color: #e2582f }
.color-1 { color: #2f7fe0 }
.color-2 { color: #1f9d6b }
.color-3 { color: #a05ce0 }
.color-4 { color: #d19a00 }
.color-5 { color: #e0529c }
.color-6 { color: #13a5b8 }
.color-7 { color: #96714f }

/* --level is the middle of a row's first line of text. Many tracks squeeze to fit the margin. */
.tracks { --level: 1rem; display: flex; flex: none; max-width: 26%; margin-right: 0.6rem; isolation: isolate }
.track { position: relative; width: 1.25rem }

/* ::before is the line, and ::after is the stop. */
.track::before, .track::after { position: absolute; left: 50%; translate: -50% 0; background: currentColor }
.track:not(.shape-blank)::before { content: ""; top: 0; bottom: 0; width: min(4px, 50%) }
.track.shape-origin::before { top: var(--level) }
.track.shape-terminus::before { height: var(--level) }

.shape-origin::after, .shape-stop::after, .shape-terminus::after {
  content: "";
  top: var(--level);
  box-sizing: border-box;
  width: min(14px, 125%);
  aspect-ratio: 1;
  translate: -50% -50%;
  border-radius: 50%;
}

.shape-origin::after, .swatch { border-radius: 25% }
.shape-stop::after { background: radial-gradient(var(--card) 36%, currentColor 44%) }

.bridge {
  position: absolute;
  top: calc(var(--level) - 3px);
  left: 50%;
  z-index: -1;
  width: 100%;
  height: 6px;
  background: var(--foreground);
}

.swatch { flex: none; width: 14px; height: 14px; margin-right: 0.5rem; background: currentColor }
