.gardeners { margin: 0.25rem 0 0; padding: 0; list-style: none }

li {
  display: grid;
  grid-template-columns: auto minmax(0, 1fr) auto 4.9rem;
  gap: 0.15rem 0.6rem;
  align-items: center;
  margin: 0;
  padding: 0.4rem 0 0.25rem;
  border-top: 1px solid var(--rule);
}
li > .seal { grid-row: span 2 }
.away > .seal, .away .name { opacity: 0.55 }

.seal {
  display: inline-grid;
  flex: none;
  place-items: center;
  width: 1.9em;
  height: 1.9em;
  border-radius: 50%;
  color: #fffaea;
  font-weight: 700;
  line-height: 1;
  outline: 1px solid #fffaea99;
  outline-offset: -3px;
}

.name {
  overflow: hidden;
  color: inherit;
  font-size: 1.15rem;
  text-decoration: underline dotted var(--rule);
  text-overflow: ellipsis;
  white-space: nowrap;
}

.hours {
  display: flex;
  align-items: center;
  border: 1px solid var(--rule);
  border-radius: var(--radius);
  background: var(--fresh-paper);
  font-size: 0.9rem;
}
.hours button { width: 1.6rem; min-height: 1.6rem; font-size: 1.1rem; text-align: center }
.hours button:hover { background: var(--muted) }
.hours input {
  width: 1.5rem;
  height: 1.6rem;
  min-height: 0;
  padding: 0;
  border: 0;
  background: none;
  box-shadow: none;
  font-weight: 700;
  text-align: center;
}

.absence { display: flex; gap: 0.3rem; align-items: center; justify-self: end; font-size: 0.9rem; font-style: italic }

.bar { position: relative; display: flex; grid-column: 2 / -1; height: 7px; margin-top: 0.2rem; background: #46341f1a }
.bar span { transition: width 0.5s, left 0.5s }
.usual { background: currentColor }
.extra { background: repeating-linear-gradient(120deg, currentColor 0 2px, var(--fresh-paper) 2px 5px) }
.share { position: absolute; inset-block: -3px; width: 2px; margin-left: -1px; background: #2a1d0c }

.load, .verdict { margin: 0; color: var(--faded-ink); font-size: 0.9rem }
.load { grid-column: 2 / 4 }
.away .load { grid-column: 2 / -1; font-style: italic }
.verdict { justify-self: end; font-style: italic; white-space: nowrap }
.over { color: var(--red-ink); font-weight: 700 }
