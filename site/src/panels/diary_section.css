.diary { margin-top: 1.5rem; padding-top: 0.75rem; border-top: 3px double var(--ink); outline: none }

header { display: flex; flex-wrap: wrap; gap: 0.5rem 1rem; align-items: center; justify-content: space-between }
.this-week { margin: 0; color: var(--faded-ink); font-style: italic }

@media print { .diary { display: none } }
