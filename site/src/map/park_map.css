svg { display: block; width: 100%; user-select: none }
path { fill: none; stroke-linecap: round; stroke-linejoin: round }

.washes { filter: url(#watercolor); translate: 0 -14px; pointer-events: none }
.wash { stroke-width: 66; opacity: 0.2 }

.walk { stroke-width: 1.7; stroke-dasharray: 0.1 5; opacity: 0.8 }
.walk.longer { stroke-dasharray: 7 4; opacity: 1 }

.round-map { max-width: 21rem; margin-inline: auto }
.small-walks .walk { stroke-width: 3.5; stroke-dasharray: 0.1 9 }
.small-tap { fill: var(--fresh-paper); stroke: var(--blue-ink); stroke-width: 6 }
.tap-name {
  fill: var(--blue-ink);
  stroke: #f1ebca;
  stroke-width: 8;
  stroke-linejoin: round;
  paint-order: stroke;
  font-size: 32px;
  font-style: italic;
  font-weight: 700;
  text-anchor: middle;
}
.stop text { fill: #fffaea; font-size: 30px; font-weight: 700; text-anchor: middle }
