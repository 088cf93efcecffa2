// Helpers for the tests that press a control in each of the ways that she can.
import test_tabs { BrowserTab, wait }

pub type Press = enter | space | mouse | finger

pub fn press(tab: BrowserTab, target: Str, kind: Press) {
  if kind == :finger { return tab.tap(target) }
  press_down(tab, target, kind)
  let_go(tab, kind)
}

// A key is held until it has repeated, and the mouse for a second. A finger only taps, since a long
// touch is a gesture of the browser's own.
pub fn press_long(tab: BrowserTab, target: Str, kind: Press) {
  if kind == :finger { return tab.tap(target) }
  press_down(tab, target, kind)
  if kind == :mouse {
    wait(1s)
  } else {
    for _ in 0..3 {
      wait(600ms)
      tab.key_repeat(kind.name)
    }
  }

  let_go(tab, kind)
}

pub fn press_down(tab: BrowserTab, target: Str, kind: Press) {
  match kind {
    :enter | :space => {
      tab.focus(target)
      tab.key_down(kind.name)
    }
    :mouse => {
      tab.hover(target)
      tab.pointer_down()
    }
    :finger => tab.finger_down(target, 20.0, 12.0)
  }
}

pub fn let_go(tab: BrowserTab, kind: Press) {
  match kind {
    :enter | :space => tab.key_up(kind.name)
    :mouse => tab.pointer_up()
    :finger => tab.finger_up()
  }
}
