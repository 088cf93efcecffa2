.diary { margin-top: 1.5rem; padding-top: 0.75rem; border-top: 3px double var(--ink); outline: none }

header { display: flex; flex-wrap: wrap; gap: 0.5rem 1rem; align-items: center; justify-content: space-between }
.this-week { margin: 0; color: var(--faded-ink); font-style: italic }

.opening { display: grid; grid-template-columns: minmax(0, 1fr); gap: 1rem 1.5rem; align-items: start; margin-top: 0.75rem }

@media (min-width: 62rem) {
  .opening { grid-template-columns: 20rem minmax(0, 1fr) }
}

@media print { .diary { display: none } }
