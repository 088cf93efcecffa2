<svg xmlns="http://www.w3.org/2000/svg" width="300" height="300">
  <filter id="grain" x="0" y="0" width="1" height="1">
    <feTurbulence type="fractalNoise" baseFrequency=".7" numOctaves="2" stitchTiles="stitch"/>
    <feColorMatrix values="0 0 0 0 .2  0 0 0 0 .1  0 0 0 0 .02  0 0 0 .2 -.05"/>
  </filter>
  <rect width="300" height="300" filter="url(#grain)"/>
</svg>
