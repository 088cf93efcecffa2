.remarks {
  display: grid;
  gap: 0.4rem;
  padding-top: 0.5rem;
  border-top: 3px double var(--ink);
  outline: none;
  font-size: 0.95rem;
  line-height: 1.3;
  overflow-wrap: anywhere;
}

h2, p, ul, li { margin: 0 }
ul { padding: 0; list-style: none }
strong, .overwork, .deal-warning { color: var(--red-ink) }

.trouble { padding: 0.3rem 0.6rem; border-left: 4px solid var(--red-ink); background: #8f2f2214 }

.yardstick, .catching-up { color: var(--faded-ink); font-style: italic }
.burdens li { margin-bottom: 2px; padding-left: 0.5rem; border-left: 4px solid }
.falls strong { color: var(--blue-ink) }

.swaps li {
  display: flex;
  gap: 0.5rem;
  align-items: center;
  justify-content: space-between;
  padding: 0.15rem 0;
  border-bottom: 1px dotted var(--rule);
}
.swaps span { font-style: italic }
.swaps :global(button) { flex: none }

.uncovered-trees { padding: 0.6rem 0.8rem; border: 1px solid var(--red-ink); background: var(--fresh-paper) }
.uncovered-trees p { margin-top: 0.3rem; font-size: 0.85rem }

.invitation { color: var(--blue-ink); font-style: italic }
