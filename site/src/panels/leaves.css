.leaves { display: flex; flex-wrap: wrap; gap: 1.5rem; justify-content: center }

.leaf {
  display: flex;
  flex-direction: column;
  width: min(100%, 23.5rem);
  padding: 1.6rem min(1.7rem, 6vw) 1.5rem;
  background: var(--fresh-paper);
  box-shadow: inset 0 0 2.5rem #c9a86a30, 0 1px 2px #46341f66, 0 6px 14px #46341f30;
  outline: 3px double var(--tint);
  outline-offset: -12px;
  scroll-margin-top: 1rem;
  overflow-wrap: anywhere;
}

header { display: flex; gap: 0.6rem; align-items: center; justify-content: center }
h3 { margin: 0; color: var(--tint); font-size: 2rem; line-height: 1.05; text-align: center }
h3 small { display: block; color: var(--ink); font-size: 0.7rem; letter-spacing: 0.2em; text-transform: uppercase }
.sprig { flex: none; width: 3.6rem; fill: var(--tint); fill-opacity: 0.35; stroke: var(--tint) }
.sprig:last-child { scale: -1 1 }

.week { margin: 0.2rem 0 0; color: var(--faded-ink); font-size: 0.85rem; font-style: italic; text-align: center }
.turnover { margin: 0.2rem 0 0.4rem; padding-left: 0.5rem; border-left: 3px solid var(--tint); font-size: 0.9rem; line-height: 1.3 }

.comparison { margin: 0.5rem 0 0.3rem; font-size: 0.97rem; line-height: 1.35 }
.comparison::first-letter { margin-right: 0.15em; color: var(--tint); initial-letter: 2 }

h4 {
  margin: 0.5rem 0 0.15rem;
  color: var(--blue-ink);
  font-size: 0.95rem;
  font-variant: small-caps;
  font-weight: 400;
  letter-spacing: 0.06em;
  text-align: center;
}

ul { margin: 0 0 0.3rem; padding: 0 }
li { display: flex; gap: 0.3rem; align-items: baseline; margin: 0; font-size: 0.95rem; line-height: 1.4 }
li::before { content: ""; flex: 1; order: 1; border-bottom: 1px dotted var(--rule) }
.tree em { color: var(--faded-ink); font-size: 0.85rem }
.tree :global(svg) { width: 0.8em; height: 0.8em; margin-left: 0.2em; color: var(--red-ink); rotate: 30deg }
.carry { order: 2; color: var(--faded-ink); font-size: 0.85rem }
span.carry { flex: none }
em.carry { text-align: end }
.date { white-space: nowrap }
strong.carry, .overworked { color: var(--red-ink) }
.labor { flex: none; order: 3; width: 2.6rem; font-variant-numeric: lining-nums tabular-nums; text-align: end }

.due { color: var(--faded-ink); font-size: 0.8rem }

/* On screen a borrowed tree's line is full, so its date goes below. Paper has the width for it. */
@media screen {
  li:has(.due) { position: relative; padding-bottom: 0.85rem }
  .due { position: absolute; bottom: 0; left: 0.8rem }
}

footer { margin-top: auto; padding-top: 0.5rem }
footer p { margin: 0 }
.total { display: flex; justify-content: space-between; padding-top: 0.3rem; border-top: 1px solid var(--ink); font-weight: 700 }
.time { font-size: 0.9rem; font-style: italic; text-align: center }

@media print {
  .leaves { display: block }
  .leaf { width: min(100%, 38rem); margin: auto; background: none; box-shadow: none; break-before: page }

  /* Each sheet has a frame of its own, with room inside it. An outline would be given no room. */
  .leaf { padding: 0.8rem 1rem; border: 3px double var(--tint); outline: none; box-decoration-break: clone }

  /* A table's heading is printed again on each sheet. */
  .leaf { display: table; table-layout: fixed }
  .heading { display: table-header-group }
  .week { padding-bottom: 0.3rem }
  .comparison { display: flow-root; margin-top: 0.2rem }

  li { line-height: 1.25 }
  .heading, li, footer { break-inside: avoid }
  h4 { break-after: avoid }
  footer { break-before: avoid }
}
