.page {
  display: grid;
  grid-template:
    "top top" auto
    "house notebook" minmax(0, 1fr)
    "bench bench" auto
    / minmax(0, 1fr) 25rem;
  height: 100dvh;
  --strip-height: 190px;
}
