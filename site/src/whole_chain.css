.whole-chain { display: block; width: 100%; height: var(--strip-height); background: var(--paper-shade) }

line { stroke: var(--rule) }
.shown-year { stroke: var(--ink); stroke-width: 2 }
.axis { font-size: 11px; text-anchor: middle; fill: var(--faded-ink) }
.note { font: italic 13px var(--font-heading); text-anchor: middle; fill: var(--faded-ink) }
.cut { font-size: 10px; font-weight: 700; dominant-baseline: central; fill: var(--ink) }

.bar { fill: #bd8a4e }
.bar.lean { fill: #4a1d0e }
.link { fill: var(--tone) }
.tone-oak { --tone: #7a5233 }

/* A phone has no room for the labels. The list of rooms has each timber's date. */
@media (max-width: 40rem) {
  .cut { display: none }
}
