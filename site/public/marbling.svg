<svg xmlns="http://www.w3.org/2000/svg" width="640" height="640">
  <!-- Marbled paper: stripes of color, combed by noise. -->
  <pattern id="stripes" width="64" height="64" patternUnits="userSpaceOnUse">
    <rect width="64" height="64" fill="#203c34"/>
    <path d="M0 9h64M0 45h64" stroke="#35584a" stroke-width="9"/>
    <path d="M0 27h64" stroke="#74302a" stroke-width="8"/>
    <path d="M0 19h64M0 55h64" stroke="#ad8c4c" stroke-width="2"/>
    <path d="M0 34h64" stroke="#cbbd98" stroke-width="1.5"/>
  </pattern>
  <filter id="comb" filterUnits="userSpaceOnUse" x="-128" y="-128" width="896" height="896" color-interpolation-filters="sRGB">
    <feTurbulence x="0" y="0" width="640" height="640" type="fractalNoise" baseFrequency=".0125" numOctaves="2" seed="7" stitchTiles="stitch"/>
    <feTile result="noise"/>
    <feDisplacementMap in="SourceGraphic" in2="noise" scale="190" xChannelSelector="R" yChannelSelector="G"/>
    <feGaussianBlur stdDeviation=".6"/>
  </filter>
  <rect x="-128" y="-128" width="896" height="896" fill="url(#stripes)" filter="url(#comb)"/>
</svg>
