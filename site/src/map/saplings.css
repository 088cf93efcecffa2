path, .pin circle { stroke: #33240f; stroke-linecap: round; stroke-linejoin: round }

.trunk { stroke-width: 2 }
.crown { stroke-width: 1.1; transition: fill 0.6s }
.pin path { stroke-width: 1.6 }

.numeral {
  fill: #fffaea;
  font-size: 13px;
  font-weight: 700;
  font-variant-numeric: lining-nums;
  text-anchor: middle;
}
.initial { fill: var(--ink); font-size: 10px; font-style: italic }

.uncovered .crown { stroke: var(--red-ink); stroke-width: 1.6; stroke-dasharray: 3 3 }
.uncovered .numeral { fill: var(--red-ink) }

.suggested { fill: #fbf5e3b3; stroke-width: 2.6; stroke-dasharray: 6 5 }

.sapling { cursor: pointer; outline: none; transition: opacity 0.25s }
.sapling:hover .crown, .sapling:focus-visible .crown { stroke-width: 3.2 }
@media screen { .dimmed { opacity: 0.35 } }
