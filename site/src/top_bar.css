.top {
  grid-area: top;
  display: flex;
  align-items: center;
  gap: 0.25rem;
  padding: 0.35rem 1rem;
  background: var(--night);
  color: var(--paper);
}

h1 { margin: 0 0.75rem 0 0.4rem; font-size: 1.4rem; font-weight: 600; color: inherit; white-space: nowrap }
.progress { flex: 1; margin: 0; font-size: 0.85rem; color: #d6c4a3 }

.ghost { color: var(--paper); outline-color: var(--lamplight) }
.ghost:hover:not(:disabled) { background: #4b3323 }

@media (max-width: 72rem) {
  .top { padding-inline: 0.6rem 0.25rem }
  .ghost { padding-inline: 0.55rem }
  .ghost span { display: none }
}

@media (max-width: 40rem) {
  .top { display: grid; grid-template-columns: auto minmax(0, 1fr) auto auto auto auto; gap: 0 }
  .top > * { grid-row: 1 / 3 }
  .top > h1 { grid-area: 1 / 2; margin: 0 0 0 0.5rem; font-size: 1.1rem; line-height: 1.2 }
  .top > .progress { grid-area: 2 / 2; margin-left: 0.5rem; font-size: 0.7rem; white-space: nowrap }
}

@media (max-width: 26rem) {
  .top { padding-inline: 0.1rem }
  .top > img { display: none }
  .top > h1, .top > .progress { grid-column: 1 / 3 }
}
