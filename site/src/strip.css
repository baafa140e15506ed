#strip {
  display: block;
  width: 100%;
  height: var(--strip-height);
  background: var(--paper-shade);
  touch-action: pan-y;
  user-select: none;
  outline-offset: -2px;
}

#strip.movable { cursor: grab }
#strip.held { cursor: grabbing }
#strip:not(.movable, :focus-visible) { outline: none }

text { font-size: 11px; fill: var(--faded-ink) }
.year text, .landmark text { text-anchor: middle }
.year path { stroke: var(--rule) }
.landmark path { stroke: #7d2f1b; stroke-dasharray: 1 3 }
.landmark text { font: italic 12px var(--font-heading); fill: #7d2f1b }

.hinted { fill: var(--lamplight); opacity: 0.7 }
.stripe { fill: #7d2f1b; opacity: 0.2 }
.lean { fill: #4a1d0e }
.fair { fill: #bd8a4e }
.rich { fill: #d9a95c }

/* A lean year stays dark in the sapwood, since those are what she lines up. */
.sapwood:not(.lean) { fill: var(--sapwood); stroke: #b9894a; stroke-width: 0.8 }
.sapwood-brace { fill: none; stroke: var(--faded-ink) }
.broken-edge { fill: var(--paper-shade); stroke: var(--faded-ink) }

.core { fill: #fffaf0; stroke: #b59a70; transition: fill 0.2s }
.pointed { fill: none; stroke: var(--pointed); stroke-width: 2 }
.bark { fill: #3d2816 }
.ring-year { font-size: 15px; font-weight: 700; fill: var(--ink) }
.agrees { fill: var(--agreed) }
.matching .core { fill: #e4f3d6; stroke: var(--agreed); stroke-width: 2 }
.out_of_reach { opacity: 0.6 }

@media (prefers-reduced-motion: no-preference) {
  .viewed { transition: transform 0.45s ease-out }
}
