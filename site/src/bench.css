.bench { grid-area: bench; border-top: 3px solid #7a5233; background: var(--paper) }

header {
  display: flex;
  align-items: center;
  gap: 0.5rem 1rem;
  min-height: 4rem;
  padding: 0.4rem 1rem;
}

.words { flex: 1; min-width: 0 }
h2 { margin: 0; font-size: 1.25rem }
h2 small { margin-left: 0.4rem; font: 0.85rem var(--font-sans); color: var(--faded-ink) }
p { margin: 0; font-size: 0.9rem }
.found { color: var(--agreed); font-weight: 600 }
.refused { color: #a12d14; font-weight: 600 }

/* The advice changes during a drag, so it's given room enough not to move the rings below it. */
@media (max-width: 60rem), (max-height: 35rem) {
  header { flex-direction: column; align-items: stretch; justify-content: space-between; min-height: 7.5rem; padding-block: 0.6rem }
  .words { flex: none }
}

@media (max-width: 40rem), (max-height: 35rem) {
  header { min-height: 11.5rem; padding-inline: 0.75rem }
  .worn header { min-height: 13rem }
  h2 small { display: block; margin: 0 }
}

@media (max-height: 35rem) and (orientation: landscape) {
  .bench { display: contents }
  .bench > :global(svg) { grid-area: strip }
  header { grid-area: header; border-left: 3px solid #7a5233; background: var(--paper) }
}
