.legend {
  display: flex;
  flex-wrap: wrap;
  gap: 0.4rem 2rem;
  align-items: start;
  padding: 0.4rem 0.5rem 0;
  font-size: 0.92rem;
}

p { flex: 1 1 22rem; margin: 0 }
ul { display: grid; grid-template-columns: auto auto; gap: 0 1rem; margin: 0; padding: 0 }
li { display: flex; gap: 0.4rem; align-items: center; margin: 0; font-style: italic }
svg { width: 1.4rem; height: 1.2rem }
.steps { stroke: var(--ink); stroke-width: 2; stroke-dasharray: 0.1 5; stroke-linecap: round }

@media (width >= 768px) { .on-phone { display: none } }
