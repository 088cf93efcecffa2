// Helpers for the tests of layout. `slack` is how many pixels the inner box may stick out by.
import test_tabs { BoundingBox }

pub fn window(width: Int, height: Int) -> BoundingBox {
  BoundingBox { x: 0.0, y: 0.0, width: F64(width), height: F64(height) }
}

pub fn fits_across(inner: BoundingBox, outer: BoundingBox, slack: F64 = 0.0) -> Bool {
  outer.x - slack <= inner.x <= outer.x + outer.width - inner.width + slack
}

pub fn is_within(inner: BoundingBox, outer: BoundingBox, slack: F64 = 0.0) -> Bool {
  fits_across(inner, outer, slack: slack)
    and outer.y - slack <= inner.y <= outer.y + outer.height - inner.height + slack
}
