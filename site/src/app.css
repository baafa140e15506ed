.page {
  display: grid;
  grid-template:
    "top top" auto
    "house notebook" minmax(0, 1fr)
    "bench bench" auto
    / minmax(0, 1fr) 25rem;
  height: 100dvh;
  --strip-height: 190px;
}

.top {
  grid-area: top;
  display: flex;
  align-items: center;
  gap: 0.75rem;
  padding: 0.5rem 1rem;
  background: var(--night);
  color: var(--paper);
}

.top h1 { margin: 0; font-size: 1.4rem; font-weight: 600; color: inherit }
