import ../park { Tap }

pub view TapMark(tap: Tap) {
  <g class="tap" transform="translate({tap.x} {tap.y})">
    <circle r="15"/>
    <path class="spout" d="M-9-2h10a6 6 0 0 1 6 6h-4a2 2 0 0 0-2-2h-10zM-2-2v-5M-6-7h8"/>
    <path class="drop" d="M5 6q4 5 0 5t0-5"/>
    <text y="30">{tap.label}</text>
  </g>
}
