.top {
  grid-area: top;
  display: flex;
  align-items: center;
  gap: 0.25rem;
  padding: 0.35rem 1rem;
  background: var(--night);
  color: var(--paper);
}

h1 { margin: 0 0.75rem 0 0.4rem; font-size: 1.4rem; font-weight: 600; color: inherit; white-space: nowrap }
.progress { flex: 1; margin: 0; font-size: 0.85rem; color: #d6c4a3 }

.ghost { color: var(--paper); outline-color: var(--lamplight) }
.ghost:hover:not(:disabled) { background: #4b3323 }
