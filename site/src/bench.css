.bench { grid-area: bench; border-top: 3px solid #7a5233; background: var(--paper) }

header {
  display: flex;
  align-items: center;
  gap: 0.5rem 1rem;
  min-height: 4rem;
  padding: 0.4rem 1rem;
}

.words { flex: 1; min-width: 0 }
h2 { margin: 0; font-size: 1.25rem }
h2 small { margin-left: 0.4rem; font: 0.85rem var(--font-sans); color: var(--faded-ink) }
p { margin: 0; font-size: 0.9rem }
.found { color: var(--agreed); font-weight: 600 }
.refused { color: #a12d14; font-weight: 600 }

.controls, .ways-on, #answers { display: flex; align-items: center; gap: 0.4rem }
#answers { border-radius: var(--radius); outline-offset: 3px }

/* A click on it would otherwise take the focus from the rings, and the controls wouldn't hear of it. */
.hint:disabled { pointer-events: none }

.gauge { width: 10.5rem; margin-right: 0.5rem; font-size: 0.85rem; font-variant-numeric: tabular-nums }
.track { position: relative; height: 0.55rem; border-radius: 1rem; background: var(--rule) }
.level { height: 100%; border-radius: inherit; background: #a9793f }
.mark { position: absolute; inset-block: -0.15rem; width: 2px; background: var(--ink) }
.matching .level { background: var(--agreed) }

/* The advice changes during a drag, so it's given room enough not to move the rings below it. */
@media (max-width: 60rem), (max-height: 35rem) {
  header { flex-direction: column; align-items: stretch; justify-content: space-between; min-height: 7.5rem; padding-block: 0.6rem }
  .words { flex: none }
  .gauge, #onward { flex: 1 }
}

@media (max-width: 40rem), (max-height: 35rem) {
  header { min-height: 11.5rem; padding-inline: 0.75rem }
  .worn header { min-height: 13rem }
  h2 small { display: block; margin: 0 }
  .controls { flex-wrap: wrap }
  .gauge { display: flex; flex: 1 0 100%; align-items: center; gap: 0.5rem; margin: 0 }
  .gauge span { width: 9.5rem }
  .track, .pin { flex: 1 }
  .ways-on button { padding-inline: 0.5rem }
  #answers { gap: 0.25rem }
  #answers button { flex: auto; padding-inline: 0.3rem }
}

@media (max-height: 35rem) and (orientation: landscape) {
  .bench { display: contents }
  .bench > :global(svg) { grid-area: strip }
  header { grid-area: header; border-left: 3px solid #7a5233; background: var(--paper) }
}

@media (forced-colors: active) {
  .track { forced-color-adjust: none; background: Canvas; outline: 1px solid CanvasText }
  .mark { inset-block: -0.3rem; background: CanvasText }
}
