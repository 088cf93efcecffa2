/* The particulars wrap to the width of the choices, and never widen the menu. */
.particulars {
  contain: inline-size;
  padding: 0.3rem 0.6rem 0.5rem;
  border-bottom: 3px double var(--rule);
}

h3 { margin: 0; color: var(--red-ink); font-size: 1.25rem }
p { margin: 0; font-size: 0.9rem }
#gift-terms { color: var(--red-ink) }

/* Side by side, the choices for eight gardeners are no taller than the pins alone. */
.choices { display: grid; grid-template-columns: repeat(2, minmax(0, 1fr)); width: min(22.5rem, 100vw - 1.5rem) }

/* The rows are a heading, eight gardeners, and "Take out the pin". */
.gifts, .pins { display: grid; grid-row: span 10; grid-template: subgrid / minmax(0, 1fr) }
.pins { border-left: 1px solid var(--rule); background: var(--paper) }

h4 {
  margin: 0;
  padding: 0.3rem 0.6rem 0.1rem;
  color: var(--red-ink);
  font-size: 0.95rem;
  font-variant: small-caps;
  font-weight: 400;
  letter-spacing: 0.05em;
}

/* A long name wraps, so that it stays in its column. */
.entry { min-width: 0; padding-block: 0.2rem; line-height: 1.15; white-space: normal }
.entry, .passed-over { overflow-wrap: anywhere }

.passed-over { align-self: center; padding: 0.2rem 0.6rem; color: var(--faded-ink); font-style: italic }
.tack { display: flex }
