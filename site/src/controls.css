.controls, .ways-on, #answers { display: flex; align-items: center; gap: 0.4rem }
#answers { border-radius: var(--radius); outline-offset: 3px }

.gauge { width: 10.5rem; margin-right: 0.5rem; font-size: 0.85rem; font-variant-numeric: tabular-nums }
.track { position: relative; height: 0.55rem; border-radius: 1rem; background: var(--rule) }
.level { height: 100%; border-radius: inherit; background: #a9793f }
.mark { position: absolute; inset-block: -0.15rem; width: 2px; background: var(--ink) }
.matching .level { background: var(--agreed) }

@media (max-width: 60rem), (max-height: 35rem) {
  .gauge, #onward { flex: 1 }
}

@media (max-width: 40rem), (max-height: 35rem) {
  .controls { flex-wrap: wrap }
  .gauge { display: flex; flex: 1 0 100%; align-items: center; gap: 0.5rem; margin: 0 }
  .gauge span { width: 9.5rem }
  .track, .pin { flex: 1 }
  .ways-on button { padding-inline: 0.5rem }
  #answers { gap: 0.25rem }
  #answers button { flex: auto; padding-inline: 0.3rem }
}

@media (forced-colors: active) {
  .track { forced-color-adjust: none; background: Canvas; outline: 1px solid CanvasText }
  .mark { inset-block: -0.3rem; background: CanvasText }
}
