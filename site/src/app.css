.page {
  --strip-height: 190px;
  display: grid;
  grid-template:
    "top top" auto
    "notice notice" auto
    "house notebook" minmax(16rem, 1fr)
    "bench bench" auto
    / minmax(0, 1fr) clamp(22rem, 31vw, 30rem);
  height: 100dvh;
}

@media (min-height: 60rem) {
  .page { --strip-height: 240px }
}

@media (max-height: 45rem) {
  .page { --strip-height: 160px }
}

/* On a narrow screen the house and the bench are in view together, and the findings come below. */
@media (max-width: 60rem) {
  .page {
    grid-template:
      "top" auto
      "notice" auto
      "house" clamp(13rem, min(100svh - 27rem, 80vw), 32rem)
      "bench" auto
      "notebook" auto
      / minmax(0, 1fr);
    height: auto;
    min-height: 100dvh;
  }
}

@media (max-width: 40rem) {
  .page { --strip-height: 150px }
}

/* In a low window the bench's header goes beside the house. With the rings, they fill the window. */
@media (max-height: 35rem) and (orientation: landscape) {
  .page {
    grid-template:
      "top top" auto
      "notice notice" auto
      "house header" minmax(calc(100svh - var(--strip-height)), auto)
      "strip strip" auto
      "notebook notebook" auto
      / minmax(0, 46fr) minmax(0, 54fr);
    height: auto;
  }
}
