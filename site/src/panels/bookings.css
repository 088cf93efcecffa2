.bookings { outline: none }

header { display: flex; gap: 0.5rem; align-items: center; justify-content: space-between; padding-bottom: 0.4rem }
h3 { margin: 0; color: var(--blue-ink); font-size: 1rem; font-variant: small-caps; letter-spacing: 0.06em }

ul { margin: 0; padding: 0; list-style: none }
li { display: flex; gap: 0.6rem; align-items: center; margin: 0; padding: 0.35rem 0; border-top: 1px solid var(--rule) }
li p { flex: 1; min-width: 0; margin: 0; line-height: 1.2; overflow-wrap: anywhere }
strong { font-size: 1.05rem; font-weight: 400 }
li p span { display: block; color: var(--faded-ink); font-size: 0.9rem; font-style: italic }
.running p span { color: var(--red-ink) }

.actions { display: flex; flex: none; gap: 0.7rem; font-size: 0.9rem }
.actions button { min-height: 2rem }

.dry-tap {
  display: inline-grid;
  flex: none;
  place-items: center;
  width: 1.9em;
  height: 1.9em;
  border: 2px solid;
  border-radius: 50%;
  background: var(--fresh-paper);
  color: var(--blue-ink);
}

.nothing { margin: 0; padding-top: 0.5rem; border-top: 1px solid var(--rule); color: var(--faded-ink); font-style: italic }
