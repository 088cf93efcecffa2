import ../desk
import ../edits
import ../park { Tap }
import ./mark { Mark }

// A tap on the map, which a click shuts off or turns back on.
pub view TapMark(tap: Tap, on.focus) {
  live is_shut = desk.summer.shut.has(tap)

  <Mark
    id="tap-{tap.name}"
    class="tap"
    class.shut={@is_shut}
    transform="translate({tap.x} {tap.y})"
    role="switch"
    aria-label={tap.label}
    aria-checked={not @is_shut}
    aria-readonly={desk.is_ahead}
    on.focus={on.focus()}
    on.press={edits.make(:set_tap(tap, not @is_shut))}
  >
    // This makes the tap large enough for a finger.
    <rect x="-36" y="-28" width="72" height="64" fill="transparent"/>
    <circle r="15"/>
    <path class="spout" d="M-9-2h10a6 6 0 0 1 6 6h-4a2 2 0 0 0-2-2h-10zM-2-2v-5M-6-7h8"/>
    if @is_shut {
      <path class="stroke-out" d="M-11 11L11-11"/>
      <text y="-21">"shut off"</text>
    } else {
      <path class="drop" d="M5 6q4 5 0 5t0-5"/>
    }
    <text y="30">{tap.label}</text>
  </Mark>
}
