<svg xmlns="http://www.w3.org/2000/svg" viewBox="0 0 1000 700" fill="none" stroke="#46341f" stroke-width="1.1" stroke-linecap="round" stroke-linejoin="round">
  <!-- The parts of the map that are only there to look at. No walk depends on them. -->
  <style>
    text { fill: #46341f; stroke: none; text-anchor: middle; font-family: "Iowan Old Style", "Palatino Linotype", Palatino, Georgia, "Liberation Serif", serif }
    .note { font-size: 12px; font-style: italic }
    .paper { fill: #f7eed6 }
    .roof { fill: #cfa583 }
    .ink { fill: #46341f }
    .fine { stroke-width: .6 }
  </style>
  <defs>
    <path id="curl" d="M0 0c14 0 22-8 32-8 9 0 11 10 4 11-4 0-5-5-2-6M14-2c8 5 26 10 44 2"/>
    <path id="swan" class="paper" d="M-9-3c3 2 8-3 12 0 1-4-3-9 1-11 3-1 4 2 6 3H6c-1 4 4 7 1 13H-4c-3 0-4-3-5-5zM-11 5h8m3 0h10"/>
    <path id="reeds" class="fine" d="M0 0v-13M3 0l3-10M-3 0l-3-9M-7 1H8"/>
    <g id="point"><path class="paper" d="M0-40 7-7 0 0z"/><path class="ink" d="M0-40-7-7 0 0z"/></g>
    <g id="sheep"><path d="M-4 3v5M4 3v5"/><path class="paper" d="M-7 2a3 3 0 0 1 0-6 4 4 0 0 1 7-2 4 4 0 0 1 7 2 3 3 0 0 1 0 6 5 4 0 0 1-7 2 5 4 0 0 1-7-2z"/><ellipse class="ink" cx="10" cy="1" rx="2" ry="3"/></g>
  </defs>

  <g id="cartouche" transform="translate(160 96)">
    <path class="paper" d="M-112-58h224a14 14 0 0 0 14 14v88a14 14 0 0 0-14 14h-224a14 14 0 0 0-14-14v-88a14 14 0 0 0 14-14z"/>
    <path class="fine" d="M-108-53h216a18 18 0 0 0 13 13v80a18 18 0 0 0-13 13h-216a18 18 0 0 0-13-13v-80a18 18 0 0 0 13-13z"/>
    <text y="-30" font-size="11" letter-spacing="3">A PLAN OF</text>
    <text y="-2" font-size="24" letter-spacing="1" style="fill: #8f2f22">LARKMERE PARK</text>
    <text y="19" font-size="13" font-style="italic">shewing its Fifty Young Trees</text>
    <use href="#curl" transform="translate(7 38)"/><use href="#curl" transform="translate(-7 38) scale(-1 1)"/>
    <path class="ink" d="M0 34l3 4-3 4-3-4z"/>
  </g>

  <g id="compass" transform="translate(922 622)">
    <circle r="30"/><circle r="27" stroke-width="3" stroke-dasharray=".7 4.6" stroke-linecap="butt"/>
    <g transform="rotate(45) scale(.62)"><use href="#point"/><use href="#point" transform="rotate(90)"/><use href="#point" transform="rotate(180)"/><use href="#point" transform="rotate(270)"/></g>
    <use href="#point"/><use href="#point" transform="rotate(90)"/><use href="#point" transform="rotate(180)"/><use href="#point" transform="rotate(270)"/>
    <text y="-45" font-size="15" style="fill: #8f2f22">N</text>
  </g>

  <g id="scale" transform="translate(40 650)">
    <path class="paper" d="M0 0h100v5H0z"/><path class="ink" d="M0 0h25v5H0zM50 0h25v5H50z"/>
    <text class="note" x="50" y="20">One hundred paces</text>
  </g>

  <g id="glasshouse" transform="translate(412 122)">
    <path fill="#dfe8dc" d="M-54 0v-16q2-14 16-14h20q0-24 18-26 18 2 18 26h20q14 0 16 14V0z"/>
    <path class="fine" d="M-54-16H54M-18-30h36M-45 0v-28M-36 0v-30M-27 0v-30M27 0v-30M36 0v-30M45 0v-28M-9 0v-30q0-20 9-26 9 6 9 26V0M0-16v-40M-15-43h30"/>
    <path d="M-18 0v-30M18 0v-30M0-56v-7M-60 0H60"/><path class="ink" d="M-4 0v-9a4 4 0 0 1 8 0v9z"/>
  </g>

  <g id="lodge" transform="translate(226 618)">
    <path class="paper" d="M-22 0v-20h44V0zM10-32v-11h6v11z"/><path class="roof" d="M-27-20l9-15h36l9 15z"/>
    <path class="fine" d="M-23-25h46M-20-30h40M-17-14h8v7h-8zM9-14h8v7H9zM-13-14v7M13-14v7M13-46c-5-5 5-6 1-12"/>
    <path class="ink" d="M-3 0v-11h6V0z"/><path d="M-28 0h56"/>
  </g>

  <g id="bandstand" transform="translate(764 590)">
    <path class="paper" d="M-26 0v-6h52v6z"/><path d="M-22-6v-22M-8-6v-22M8-6v-22M22-6v-22M0-48v-10l9 3-9 3"/>
    <path class="fine" d="M-22-14h44M-17-6v-8M-12-6v-8M-3-6v-8M3-6v-8M12-6v-8M17-6v-8"/>
    <path class="roof" d="M-30-28q22-5 30-20 8 15 30 20z"/><path class="fine" d="M-10-28 0-48l10 20"/>
  </g>

  <g id="fountain" transform="translate(768 218)">
    <ellipse class="paper" rx="22" ry="9"/><ellipse rx="17" ry="6" fill="#b9d0cd"/>
    <path class="paper" d="M-2 0v-10q-8-1-9-5h22q-1 4-9 5V0z"/>
    <path stroke="#4f7f86" d="M0-15v-16M0-20q-9-18-15 2M0-20q9-18 15 2"/>
  </g>

  <g id="beacon" transform="translate(878 118)">
    <path d="M-34 16Q-18-1 0-1t24 12"/>
    <path class="fine" d="M-20 9l-5 9M-13 6l-4 12M-6 4l-2 12M1 4v13M8 5l3 12M15 8l4 9"/>
    <path class="paper" d="M-9 0l2-32h-3v-8h4v3h4v-3h4v3h4v-3h4v8H7L9 0z"/>
    <path class="ink" d="M-2 0v-6a2 2 0 0 1 4 0v6zM-.5-26h1v6h-1z"/>
  </g>

  <g id="boat" transform="translate(590 300) rotate(-6)">
    <path class="roof" d="M-16-4h34q-4 9-12 9h-16q-5-2-6-9z"/><path d="M-2-9 8 11"/>
  </g>

  <text x="535" y="342" font-size="19" font-style="italic" letter-spacing="3" style="fill: #345a60">The Mere</text>
  <use href="#swan" x="490" y="374"/><use href="#swan" transform="translate(520 382) scale(-.8 .8)"/>
  <use href="#reeds" x="436" y="330"/><use href="#reeds" x="446" y="316"/><use href="#reeds" x="622" y="358"/>
  <use href="#sheep" x="208" y="512"/><use href="#sheep" transform="translate(78 512) scale(-.9 .9)"/>

  <path id="frame" stroke="#f0e4c6" stroke-width="6" d="M11 11h978v678H11z"/>
  <path d="M14 14h972v672H14z"/><path stroke-width="2.6" stroke-linejoin="miter" d="M8 8h984v684H8z"/>
</svg>
