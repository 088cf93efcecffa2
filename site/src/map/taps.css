.tap { color: var(--blue-ink) }

circle { fill: var(--fresh-paper); stroke: currentColor; stroke-width: 2 }
.spout { fill: currentColor; stroke: currentColor; stroke-width: 1.6; stroke-linecap: round }
.drop { fill: #3f93ab }

text {
  fill: currentColor;
  stroke: #f1ebca;
  stroke-width: 3;
  paint-order: stroke;
  font-size: 14px;
  font-style: italic;
  font-weight: 700;
  text-anchor: middle;
}

.tap { cursor: pointer; outline: none }
.tap:hover circle, .tap:focus-visible circle { stroke-width: 5 }
.shut { color: var(--red-ink) }
.stroke-out { stroke: currentColor; stroke-width: 2.5 }
