.book {
  max-width: 92rem;
  margin: auto;
  padding: clamp(0.75rem, 1.6vw, 1.5rem) clamp(0.75rem, 2vw, 2rem) 2rem;
  background: var(--paper) url(/grain.svg);
  box-shadow: inset 0 0 5rem #b8935040, 0 0 0 1px #ad8c4c, 0 4px 24px #000a;
}

hgroup { flex: 1 1 26rem }
h1 { font-size: clamp(1.6rem, 3vw, 2.2rem); line-height: 1.1 }
hgroup p { font-style: italic; color: var(--faded-ink) }

header { display: flex; flex-wrap: wrap; gap: 0.5rem 1rem; align-items: center; justify-content: space-between }
.masthead { margin-bottom: 0.7rem }
.masthead .row { --gap: 0.25rem }

/* The warning fits beside the title, so that shutting a tap doesn't move the map. */
.controls { display: grid; justify-items: end }
#for-good { margin: 0; color: var(--red-ink); font-size: 0.85rem; line-height: 1.3 }

.spread { display: grid; grid-template-columns: minmax(0, 1fr); gap: 1rem 1.5rem; align-items: start }
.margin { display: grid; grid-template-columns: minmax(0, 1fr); gap: 0.6rem }

@media (min-width: 62rem) {
  .spread { grid-template-columns: minmax(0, 1fr) 23.5rem }
  .map-side { position: sticky; top: var(--under-banner, 0.5rem) }
}

.back-matter { margin-top: 1.5rem; padding-top: 0.75rem; border-top: 3px double var(--ink) }
.back-matter > header { margin-bottom: 1rem }

footer { margin-top: 2rem; color: var(--faded-ink); font-size: 0.9rem; font-style: italic; text-align: center }

@media print {
  .book { padding: 0; background: none; box-shadow: none; print-color-adjust: exact }
  .spread { display: block }

  /* The map is 10 by 7. It leaves room on its sheet for the title, its week and its legend. */
  .map-side { position: static; max-width: calc((100vh - 11rem) * 10 / 7); margin-inline: auto }
  .map-side, .margin { break-inside: avoid }

  header button, #for-good, .staffing { display: none }
  .back-matter { margin: 0; padding: 0; border: 0 }
  .back-matter > header, footer { display: none }
}
