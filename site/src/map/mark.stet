// A tree or a tap on the map, which a click, a finger, Enter or Space presses once. A tap passes
// a role of its own.
pub view Mark(children: view(), on.press, ...g) {
  // A key that's held counts as one press.
  fn press_key(key: KeyEvent) {
    if not key.repeat { on.press() }
  }

  <g
    ...
    role="button"
    tabindex="0"
    on.pointerdown={keep_from_zooming(event)}
    on.click={on.press()}
    on.keydown.enter.prevent={press_key(event)}
    on.keydown.space.prevent={press_key(event)}
  >
    children()
  </g>
}

// Two quick clicks on a mark would zoom the map. A finger is let through, since a pinch
// may well begin on one.
fn keep_from_zooming(press: PointerEvent) {
  if not press.touch { press.stop_propagation() }
}
