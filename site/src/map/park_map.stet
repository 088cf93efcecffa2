// The map, with each round washed in its keeper's color.
import page
import extra/zoomable { Zoom, Zoomable }
import ../desk
import ../draft
import ../geometry { Point }
import ../ledger { Round }
import ../park { Tap, TreeId }
import ../walks
import ./curves
import ./tree_menu { TreeMenu }
import ./saplings { Sapling }
import ./scenery { Grounds, GroveNames, Scenery }
import ./taps { TapMark }

const map_width = 1000
const map_height = 700

// No tree or tap is drawn farther than this from its place.
const mark_reach = 60

// A narrower window counts as a phone's. style.css and legend.css have the same width.
const phone_width = 768

// On a phone, the map is drawn about as large as it would be across a window of this width.
const legible_width = 1100

const most_zoom = 4.0

// A phone can't show the whole park legibly, so it starts close up, on the west side.
fn opening_zoom(window_width: Int) -> Zoom {
  if window_width >= phone_width { return Zoom.new() }
  scale = min(F64(legible_width) / F64(window_width), most_zoom)
  Zoom.new(scale: scale, x: 0.5 / scale, y: 0.55)
}

pub view ParkMap() {
  var chosen: TreeId? = none
  var opening = opening_zoom(Window.size().0)
  var zoom = copy @opening

  // A window that only changes height, as when a phone's bars slide away, keeps her place.
  task follow_window {
    loop {
      await Window.wait_for(["resize"])
      wanted = opening_zoom(Window.size().0)
      if wanted != @opening { (@opening, @zoom) = (wanted, wanted) }
    }
  }

  // A press gives a mark the focus too, and would lose its click if the map moved.
  fn follow_keyboard(place: Point) {
    [(id, _)] = Window.find("#map :focus-visible", "id") else return
    if @zoom.scale == 1.0 { return }
    frame = page.rect("#map .zoomable-frame") else return
    paces_across = F64(map_width) / @zoom.scale
    moved = Zoom.new(
      scale: @zoom.scale,
      x: middle_to_show(place.x, map_width, @zoom.x, paces_across),
      y: middle_to_show(place.y, map_height, @zoom.y, paces_across * frame.height / frame.width),
    )

    if moved == @zoom { return }
    @zoom = moved

    // Meanwhile the browser scrolls the page to where the mark was, which may be far off the map.
    await next_draw()
    Window.scroll_into_view("map")
    Window.scroll_into_view(id)
  }

  <Zoomable
    id="map"
    label="Map of Larkmere Park"
    zoom={edit @zoom}
    most={most_zoom}
    class="endpaper"
  >
    <svg viewBox="0 0 {map_width} {map_height}" role="group" aria-label="Trees and taps">
      <filter id="watercolor" filterUnits="userSpaceOnUse" x="0" y="0" width="1000" height="700">
        <feTurbulence type="fractalNoise" baseFrequency="0.03" numOctaves="2"/>
        <feDisplacementMap in="SourceGraphic" scale="22" xChannelSelector="R" yChannelSelector="G"/>
        <feGaussianBlur stdDeviation="1"/>
      </filter>
      <Scenery/>
      <g class="washes">
        for round in desk.figures.rounds {
          <path class="wash" d={patch_under(round.trees)} stroke={round.badge.color}/>
        }
      </g>
      for round in desk.figures.rounds { <Footsteps round={round}/> }
      <GroveNames/>
      for tap in Tap.all {
        <TapMark tap={tap} on.focus={await follow_keyboard(tap.place())}/>
      }
      for tree in park.tree_ids {
        <Sapling
          tree={tree}
          on.choose={@chosen = tree}
          on.focus={await follow_keyboard(park.trees[tree].place)}
        />
      }
    </svg>
  </Zoomable>
  if @chosen is some(tree) { <TreeMenu tree={tree} on.close={@chosen = none}/> }
}

// Along one side of the map, the nearest point to `middle` that the frame can be centered on and
// show all of a mark. Both are parts of that side's length.
fn middle_to_show(place: Int, length: Int, middle: F64, paces_in_frame: F64) -> F64 {
  mark = F64(place) / F64(length)
  leeway = (paces_in_frame / 2.0 - F64(mark_reach)) / F64(length)
  middle.clamp(mark - leeway, mark + leeway)
}

// A small map of just one round, for its leaf. An absentee's trees have their borrowers' colors.
pub view RoundMap(round: Round) {
  trees = if round.trees.is_empty() { desk.summer.rota.owned_by(round.badge) } else { round.trees }
  taps = Tap.all.filter(tap => trees.any(tree => walks.nearest(tree, desk.summer.shut)?.tap == tap))

  <svg
    class="round-map"
    viewBox="20 30 960 640"
    role="img"
    aria-label="Where {round.gardener.name}’s trees are"
  >
    <Grounds/>
    <g class="small-walks"><Footsteps round={round}/></g>
    for tap in Tap.all {
      if not desk.summer.shut.has(tap) { <circle class="small-tap" cx={tap.x} cy={tap.y} r="10"/> }
    }
    for tap in taps {
      place = name_place(tap)
      <text class="tap-name" x={place.x} y={place.y}>{tap.label}</text>
    }
    for tree in trees {
      place = park.trees[tree].place
      <g class="stop" transform="translate({place.x} {place.y})">
        <circle r="23" fill={desk.summer.keeper(tree)?.color else "#8c8070"}/>
        <text y="10">"{tree + 1}"</text>
      </g>
    }
  </svg>
}

// Where a leaf's map letters each tap's name, so that it's clear of all fifty trees.
table name_place(tap: Tap) -> Point {
  :orchard    => Point(305, 376)
  :glasshouse => Point(372, 134)
  :fountain   => Point(795, 240)
  :bandstand  => Point(765, 552)
  :lodge      => Point(318, 515)
}

// A dab of a very wide brush at each tree, and a stroke from it to each neighbor in the same round.
fn patch_under(trees: [TreeId]) -> Text {
  strokes = trees.flat_map(tree => {
    joined = trees.filter(other => other == tree or draft.neighbors[tree].has(other))
    joined.map(other => curves.straight([park.trees[tree].place, park.trees[other].place]))
  })

  strokes.join("")
}

// The walk to each of a round's trees. One that a shut tap has made longer is drawn more boldly.
view Footsteps(round: Round) {
  for tree in round.trees {
    walk = walks.nearest(tree, desk.summer.shut) else continue
    <path
      class="walk walk-{tree + 1}"
      class.longer={walk != walks.nearest(tree, [])}
      d={curves.straight(walk.stops)}
      stroke={round.badge.color}
    />
  }
}
