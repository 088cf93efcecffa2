/* The table is a page of a ruled diary, bound like the leaves. */
.weeks-ahead {
  padding: 1.3rem min(1.7rem, 5.5vw);
  background: var(--fresh-paper);
  box-shadow: inset 0 0 2.5rem #c9a86a30, 0 1px 2px #46341f66, 0 6px 14px #46341f30;
  outline: 3px double var(--blue-ink);
  outline-offset: -12px;
  font-size: 0.95rem;
}

.status-line { margin: 0 0 0.2rem; color: var(--blue-ink); font-style: italic; text-align: center }

/* A quick forecast is done before this shows, so the table doesn't flicker. */
.stale :global(table) { opacity: 0.55; transition: opacity 0.2s 0.2s }

.weeks-ahead :global(:is(div, table, thead, tr, th, td)) { margin: 0; background: none }
.weeks-ahead :global(table) { width: 100%; min-width: 0; table-layout: auto }
.weeks-ahead :global(:is(th, td)) { height: auto; padding: 0.2rem 0.5rem; line-height: 1.35; white-space: normal }
.weeks-ahead :global(thead th) { color: var(--blue-ink); font-variant: small-caps; font-weight: 400; letter-spacing: 0.06em }
.weeks-ahead :global(tr:has(.trouble)) { background: #8f2f221c }

.week { color: inherit; font-size: inherit; text-decoration: underline dotted var(--faded-ink); white-space: nowrap }
.week[aria-current="true"] { color: var(--blue-ink); font-weight: 700; text-decoration: none }
.weeks-ahead :global(tr:has([aria-current="true"])) { box-shadow: inset 4px 0 var(--blue-ink) }

.ribbon {
  display: inline-block;
  margin-block: 1px;
  padding: 0 0.4rem;
  border-left: 4px solid var(--tint);
  background: color-mix(in srgb, var(--tint) 16%, transparent);
}
.dry { --tint: var(--blue-ink); color: var(--blue-ink); font-style: italic }

.hours { display: flex; gap: 0.5rem; align-items: center }
.figure { flex: none; width: 6.6rem; font-variant-numeric: lining-nums tabular-nums; white-space: nowrap }
.gauge { position: relative; display: flex; flex: 1; min-width: 2.5rem; height: 7px; background: #46341f1a }
.met { background: var(--blue-ink); opacity: 0.7 }
.lacking { background: repeating-linear-gradient(120deg, var(--red-ink) 0 2px, var(--fresh-paper) 2px 5px) }
.mark { position: absolute; inset-block: -3px; width: 2px; margin-left: -1px; background: #2a1d0c }

.trouble { display: block; color: var(--red-ink) }
.overruns { color: var(--red-ink); font-style: italic }
.ribbon, .overruns { overflow-wrap: anywhere }

.key { margin: 0.5rem 0 0; color: var(--faded-ink); font-size: 0.85rem; font-style: italic; text-align: center }

@media (width >= 768px) {
  .weeks-ahead :global(tr > :first-child) { width: 7rem; border-right: 3px double #8f2f2266 }
  .weeks-ahead :global(tr > :is(:nth-child(2), :nth-child(3))) { width: 16% }
  .weeks-ahead :global(tr > :nth-child(4)) { width: 24% }
}

/* The table's own cards would make twenty weeks four screens long. Here a quiet week is one line. */
@media (width < 768px) {
  .weeks-ahead :global(:is(table, tbody)) { display: block }
  .weeks-ahead :global(thead) { display: none }
  .weeks-ahead :global(tbody tr) {
    display: grid;
    grid-template-columns: 6.3rem minmax(0, 1fr);
    align-items: center;
    height: auto;
    padding: 0.2rem 0.2rem 0.2rem 0.45rem;
    border-bottom: 1px solid var(--rule);
  }
  .weeks-ahead :global(tbody tr > *) { grid-column: 2; padding: 0; border: 0; box-shadow: none }
  .weeks-ahead :global(tbody tr > :first-child) { grid-area: 1 / 1 }
  .weeks-ahead :global(tbody tr > :nth-child(4)) { grid-area: 1 / 2 }
  .weeks-ahead :global(tbody tr > :last-child) { grid-column: 1 / -1 }
  .ribbon::after { content: " away" }
  .dry::after { content: " shut" }
  .week { min-height: 2.25rem }
  .hours { flex-wrap: wrap; gap: 0 0.5rem; align-content: center; min-height: 2.25rem; padding-right: 1px }
}
