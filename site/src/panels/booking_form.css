form { gap: 0.7rem }
h2, p { margin: 0 }
small { margin-top: -0.4rem; color: var(--faded-ink); font-style: italic }

.subject { font-size: 1.15rem; overflow-wrap: anywhere }
.weeks { display: grid; grid-template-columns: repeat(auto-fit, minmax(9.5rem, 1fr)); gap: 0.7rem }
