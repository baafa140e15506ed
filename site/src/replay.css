.replay { display: flex; align-items: center; gap: 0.75rem }
.replay input { flex: 1; min-width: 11rem }
.replay button { min-width: 9.5rem }

.caption {
  position: absolute;
  top: 0.6rem;
  right: 1rem;
  max-width: min(19rem, 60%);
  color: var(--paper);
  text-align: right;
  text-shadow: 0 1px 4px #101a28;
  pointer-events: none;
}

.caption b { font: 700 2.4rem / 1 var(--font-heading) }
.caption p { margin: 0; font: italic 1rem / 1.25 var(--font-heading) }

@media (max-width: 40rem), (max-height: 35rem) {
  .replay input { min-width: 0 }
  .caption { max-width: 88% }
  .caption b { font-size: 1.6rem }
  .caption p { font-size: 0.85rem }
}
