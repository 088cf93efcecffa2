// A swap button makes just the swaps that it showed as she pressed it, or none. The offer can
// change during a press in three ways, and each has its guard here.
//
// 1. Hours that she's still typing are entered when their field loses the focus. So the press
//    leaves the focus alone, and `accept` enters them before it looks at the offer again.
// 2. Another tab may save while the mouse or a key is down. The button is keyed by what it showed,
//    so it's then a new button, which that press can't work.
// 3. The same may happen under a finger, but a tap goes to whatever is there as it lifts, even a
//    new button. So `OfferSection` notes what was on offer as the finger came down.
import widgets/toasts
import ../desk
import ../edits
import ../swaps { Swap, is_on_offer }
import ../wording
import ../wording/about_swaps

var offer_when_pressed: List<Swap> = []

// The part of the page that has the buttons. A finger may come down anywhere in it, and lift from a
// button that has come since.
pub view OfferSection(children: view(), ...section) {
  <section ... on.pointerdown={@offer_when_pressed = desk.suggestions}>children()</section>
}

pub view SwapButton(id: HtmlName, shown: [Swap], children: view(), ...button) {
  <button
    ...
    key={shown.map(swap => about_swaps.proposal(desk.summer, swap))}
    id={id}
    class="small"
    on.mousedown={event.prevent_default()}
    on.click={accept(id, shown, event.touch)}
  >
    children()
  </button>
}

// This is outside the view, since new hours may take the button away.
action accept(button_id: HtmlName, shown: List<Swap>, by_finger: Bool) {
  skip if running

  await enter_typed_hours(button_id)
  was_seen = not by_finger or is_on_offer(shown, @offer_when_pressed)
  if was_seen and is_on_offer(shown, desk.suggestions) {
    edits.make(swaps.change_for(shown))
  } else {
    toasts.show("The offer has changed, so no swap was made.")
  }
}

// The focus moves to the button at the first draw, and the field's hours are in by the second.
fn enter_typed_hours(button_id: HtmlName) {
  Window.focus(button_id)
  await next_draw()
  await next_draw()
}
