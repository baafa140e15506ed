// Measurements that the page tests share. They need layout, so they move a test to Chromium.
import test_tabs { BoundingBox, BrowserTab, css }

pub const frame = css("#camera")

// The picked beam's sawn end, and the slightly larger halo that the oak has too.
pub const picked_end = css(".picked .shadow")
pub const picked_halo = css(".picked .halo")

// The browser scrolls by whole pixels, so an edge may be a part of one out.
pub fn is_within(inner: BoundingBox, outer: BoundingBox) -> Bool {
  inner.x > outer.x - 1.0
    and inner.y > outer.y - 1.0
    and inner.x + inner.width < outer.x + outer.width + 1.0
    and inner.y + inner.height < outer.y + outer.height + 1.0
}

// How much of the frame's shorter side something takes up.
pub fn share_of_frame(tab: BrowserTab, target: Str) -> F64 {
  outer = tab.bounding_box(frame)
  tab.bounding_box(target).height / min(outer.width, outer.height)
}

pub fn middle_of(box: BoundingBox) -> (F64, F64) {
  (box.x + box.width / 2.0, box.y + box.height / 2.0)
}

pub fn expect_centered(tab: BrowserTab, target: Str) {
  (x, y) = middle_of(tab.bounding_box(target))
  (frame_x, frame_y) = middle_of(tab.bounding_box(frame))
  expect x.is_near(frame_x, 2.0) and y.is_near(frame_y, 2.0)
}
