// The parts of the map that never change.
import ../park { Grove }
import ./curves
import ./landscape

pub view Scenery() {
  <g aria-hidden="true">
    <Grounds/>
    for tuft in landscape.tufts key (tuft.x, tuft.y) {
      <path class="tuft" d="M{tuft.x} {tuft.y}v-5m-2 5l-2-4m6 4l2-4"/>
    }
    for spot in landscape.woods key (spot.x, spot.y) {
      <path
        class="old-tree"
        d="M{spot.x} {spot.y}v-5h-5a4.5 4.5 0 0 1-2-8a5 5 0 0 1 7-5a5 5 0 0 1 7 5a4.5 4.5 0 0 1-2 8h-5m3-3q3-1 2-4"
      />
    }
    <image href="/ornaments.svg" width="1000" height="700"/>
  </g>
}

// The lawn, the water and the paths, which are enough to find one's way by.
pub view Grounds() {
  <path class="lawn" d={curves.straight(park.wall)}/>
  <path class="railings" d={curves.straight(park.wall)}/>
  for at, path in landscape.paths key at { <path class="path-edge" d={curves.winding(path)}/> }
  for at, path in landscape.paths key at { <path class="path" d={curves.winding(path)}/> }
  <Water/>
  for at, bridge in park.bridges key at {
    <path
      class="bridge"
      d="M{bridge.from.x + 4} {bridge.from.y - 6}q18-8 36 0v12q-18-8-36 0zm9-3v12m9-13v12m9-11v12"
    />
  }
}

view Water() {
  brooks = curves.winding(park.upper_brook) + curves.winding(park.lower_brook)
  shore = curves.ring(park.mere)

  <path class="brook-bank" d={brooks}/>
  <path class="mere" d={shore}/>
  <path class="brook" d={brooks}/>
  for percent in [94, 86, 75] { <path class="ripple" d={shore} style.scale="{percent}%"/> }
}

pub view GroveNames() {
  for grove in Grove.all {
    <text class="grove" x={grove.x} y={grove.y}>{grove.label}</text>
  }
}
