// The windows that a page test lays the page out in, and how it compares boxes.
import test_tabs { BoundingBox, BrowserTab }

pub const phone = BoundingBox { x: 0.0, y: 0.0, width: 390.0, height: 700.0 }
pub const desktop = BoundingBox { x: 0.0, y: 0.0, width: 1280.0, height: 800.0 }

pub fn resize_to(tab: BrowserTab, window: BoundingBox) {
  tab.resize(
    window.width.to_int() else panic("no width"),
    window.height.to_int() else panic("no height"),
  )
}

pub fn is_inside(inner: BoundingBox, outer: BoundingBox) -> Bool {
  outer.x <= inner.x <= outer.x + outer.width - inner.width
    and outer.y <= inner.y <= outer.y + outer.height - inner.height
}

pub fn are_apart(a: BoundingBox, b: BoundingBox) -> Bool {
  not (-a.width < a.x - b.x < b.width and -a.height < a.y - b.y < b.height)
}
