#time-scale {
  --labels: 10.25rem;
  --end: 2rem;
  grid-area: strip;
  position: relative;
  display: grid;
  grid-template-rows: repeat(4, minmax(0, 1fr));
  height: var(--strip-height);
  padding: 1rem var(--end) 1rem 0.75rem;
  background: var(--paper-shade);
  font-size: 0.74rem;
  line-height: 1.12;
  white-space: nowrap;
}

.axis { position: absolute; inset: 1rem var(--end) 1rem calc(0.75rem + var(--labels)) }
.tick, .legend { position: absolute; inset-block: 0; translate: -50% }
.axis span { position: absolute; translate: -50% }
.tick { border-left: 1px solid var(--rule) }
.tick span { top: 100%; font-size: 11px; color: var(--faded-ink) }
.legend { z-index: 1; border-left: 2px dashed var(--ink) }
.legend span { bottom: 100%; font-size: 0.74rem; font-weight: 700 }

.line { display: grid; grid-template-columns: var(--labels) 1fr; align-items: center }
p { display: grid; margin: 0; font-size: inherit; line-height: inherit }
.name::first-letter { text-transform: uppercase }

.lane { position: relative; height: 0.9rem }
.span { position: absolute; inset-block: 0; min-width: 3px; border-radius: 2px; background: var(--tone) }
.mortised { border-bottom: 0.3rem solid var(--night) }

@media (min-width: 60.01rem) and (min-height: 45.01rem) {
  #time-scale { --labels: 13rem; font-size: 0.85rem }
}

/* A high-contrast theme would replace the bars' colors with that of the page. */
@media (forced-colors: active) {
  .span { forced-color-adjust: none; outline: 1px solid CanvasText }
  .mortised { border-color: CanvasText }
}
