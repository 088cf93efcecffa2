path { fill: none; stroke: var(--ink); stroke-linejoin: round }

.lawn { fill: #eeeac6; fill-opacity: 0.75; stroke-width: 1.3 }
.railings { stroke-width: 5; stroke-dasharray: 1 8 }
.path-edge { stroke-width: 11; stroke-dasharray: 5 2; opacity: 0.55 }
.path { stroke: #f7eed6; stroke-width: 9.4 }
.bridge { fill: #e6d3aa }

.mere { fill: var(--water); stroke-width: 1.2 }
.brook-bank { stroke-width: 12 }
.brook { stroke: var(--water); stroke-width: 9.8; stroke-linecap: round }
.ripple {
  stroke: #4f7f86;
  stroke-width: 0.6;
  stroke-dasharray: 70 6 24 9;
  transform-box: fill-box;
  transform-origin: center;
}

.tuft { stroke: #8a8a55; stroke-width: 0.8; stroke-linecap: round }
.old-tree { fill: #e0d8ae; stroke: #7d7250; stroke-width: 0.8 }

.grove {
  fill: var(--ink);
  font-size: 14px;
  font-variant: small-caps;
  letter-spacing: 1.5px;
  text-anchor: middle;
  pointer-events: none;
}
