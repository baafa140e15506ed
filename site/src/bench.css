.bench { grid-area: bench; border-top: 3px solid #7a5233; background: var(--paper) }

header {
  display: flex;
  align-items: center;
  gap: 0.5rem 1rem;
  min-height: 4rem;
  padding: 0.4rem 1rem;
}

.words { flex: 1; min-width: 0 }
h2 { margin: 0; font-size: 1.25rem }
h2 small { margin-left: 0.4rem; font: 0.85rem var(--font-sans); color: var(--faded-ink) }
p { margin: 0; font-size: 0.9rem }
.found { color: var(--agreed); font-weight: 600 }
.refused { color: #a12d14; font-weight: 600 }

.controls { display: flex; align-items: center; gap: 0.4rem }

.gauge { width: 10.5rem; margin-right: 0.5rem; font-size: 0.85rem; font-variant-numeric: tabular-nums }
.track { position: relative; height: 0.55rem; border-radius: 1rem; background: var(--rule) }
.level { height: 100%; border-radius: inherit; background: #a9793f }
.mark { position: absolute; inset-block: -0.15rem; width: 2px; background: var(--ink) }
.matching .level { background: var(--agreed) }
