.dateline { display: flex; gap: 1rem; align-items: baseline; justify-content: space-between; padding: 0 0.4rem 0.1rem }
p { margin: 0 }
#dateline { outline: none; font-variant: small-caps; letter-spacing: 0.06em }
.dateline a { flex: none }
.to-come { color: var(--blue-ink) }

.ahead-banner {
  position: sticky;
  top: 0;
  z-index: 2;
  display: flex;
  gap: 0.6rem;
  align-items: center;
  justify-content: space-between;
  min-height: 2.75rem;
  margin-bottom: 0.6rem;
  padding: 0.25rem 0.7rem;
  background: var(--blue-ink);
  box-shadow: 0 2px 6px #46341f66;
  color: var(--fresh-paper);
  line-height: 1.15;
  outline: 1px solid #fbf5e399;
  outline-offset: -3px;
}
.ahead-banner span { font-style: italic }
.ahead-banner button { flex: none }
.ahead-banner button:focus-visible { outline-color: var(--fresh-paper) }

@media print { .ahead-banner, .dateline a { display: none } }
