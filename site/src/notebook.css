.notebook {
  grid-area: notebook;
  display: grid;
  grid-auto-rows: max-content;
  align-content: safe center;
  gap: clamp(0.35rem, 6vh - 2.6rem, 1.5rem);
  padding: 0.6rem 1rem;
  overflow-y: auto;
  background: #fffaf0;
  color: var(--ink);
  border-left: 3px solid #7a5233;
}

figure, blockquote { margin: 0; padding: 0; border: 0; color: inherit }
blockquote { font: italic 1.05rem / 1.25 var(--font-heading) }
figcaption { margin: 0; font-size: 0.8rem; color: var(--faded-ink) }

ul { margin: 0; padding: 0; list-style: none }
li { margin: 0 }

.key { display: flex; flex-wrap: wrap; justify-content: center; gap: 0 0.75rem; font-size: 0.75rem }
.key li::before {
  content: "";
  display: inline-block;
  width: 0.65rem;
  height: 0.65rem;
  margin-right: 0.3rem;
  border-radius: 2px;
  background: var(--tone);
}
.key .attic::before, .key .cellar::before {
  width: 1.1rem;
  height: 0.25rem;
  border-top: 3px solid var(--faded-ink);
  border-radius: 0;
  vertical-align: middle;
}
.key .cellar::before { border-top-style: dashed }

.rooms li { display: flex; align-items: center; gap: 0.25rem; padding-block: 0.12rem; border-top: 1px solid var(--rule) }
.rooms div { flex: 1; display: flex; flex-wrap: wrap; align-items: baseline; gap: 0 0.4rem; line-height: 1.2 }
.rooms b { font: 700 0.95rem / 1.2 var(--font-heading) }
.verdict { flex: initial; min-height: 0; font-size: 0.78rem; line-height: inherit; text-align: start; white-space: normal; color: var(--faded-ink) }
.verdict.waiting { font-weight: 700; color: #9a4a1e }

.chip {
  flex: none;
  display: grid;
  place-content: center;
  gap: 0;
  width: 4.5rem;
  min-height: 1.9rem;
  border: 1px dashed #b59a70;
  border-radius: 0.35rem;
  color: var(--faded-ink);
  font-size: 0.75rem;
  font-weight: 700;
  line-height: 1.15;
  text-align: center;
  white-space: nowrap;
}
.chip small { font-size: 0.7rem; font-weight: 400; color: inherit }
.chip.ready { border: 1px solid #b9801c; background: var(--lamplight); color: var(--ink) }
.chip.dated { border: 0; background: var(--tone); color: white }
.chip[aria-current] { outline: 2px solid var(--ink); outline-offset: 1px }

@media (max-width: 60rem), (max-height: 35rem) {
  .notebook { padding-block: 1rem; border-top: 3px solid #7a5233; border-left: 0 }
  .rooms li { padding-block: 0.25rem }
  .chip { min-height: 2.25rem }
  button.verdict { min-height: 1.5rem }
}

/* These colors are findings, so a high-contrast theme mustn't replace them. */
@media (forced-colors: active) {
  .key li[class^="tone-"]::before { forced-color-adjust: none; outline: 1px solid CanvasText }
  .chip:is(.ready, .dated) { forced-color-adjust: none; outline-color: CanvasText }

  /* Stet's look would put the picked one's faded ink on the theme's highlight. */
  .chip.out_of_reach { forced-color-adjust: auto; background: Canvas }
}
