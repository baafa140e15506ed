// The frame's buttons and the beams, which share a small frame on a phone.
import test_tabs { BoundingBox, BrowserTab, css, wait }
import ./layout { Site }
import ./measuring { expect_centered, frame, is_within, middle_of, picked_end, picked_halo }
import ./playing { open_by_touch, wait_out_double_press }

with test_tabs

const buttons = css(".scene button")

// These tests draw as few as five frames a second. In this time the camera gets the frames that it
// needs, and the next tap counts as one of its own.
fn settle() { wait_out_double_press() }

fn covered(tab: BrowserTab, parts: Str) -> List<BoundingBox> {
  covers = tab.bounding_boxes(buttons)
  tab.bounding_boxes(parts).filter(part => covers.any(button => button.overlaps(part)))
}

fn expect_house_clear(tab: BrowserTab) {
  ends = tab.bounding_boxes(css(".halo"))
  outer = tab.bounding_box(frame)
  expect ends.size == 16 and ends.all(end => is_within(end, outer))
  expect covered(tab, css(".halo")) == []
}

type WayOut = show_all | zoom_out | pinch | zero_key | wheel | whole_house

fn pull_back(tab: BrowserTab, way: WayOut) {
  match way {
    :show_all => tab.tap("Show all")
    :zoom_out => for _ in 0..6 {
      if tab.is_enabled("Zoom out") { tab.tap("Zoom out") }
      wait_out_double_press()
    }
    :zero_key => tab.press_in("The farmhouse", "0")
    :wheel => for _ in 0..12 { tab.scroll_by("The farmhouse", 0.0, 2000.0) }
    :whole_house => tab.tap("Whole house")
    :pinch => for _ in 0..2 {
      tab.finger_down(frame, 70.0, 90.0)
      tab.finger_down(frame, 220.0, 90.0, finger: 2)
      tab.finger_move(frame, 80.0, 90.0, finger: 2)
      for finger in [1, 2] { tab.finger_up(finger) }
    }
  }

  settle()
}

test "on a phone, the loom room's beams can be tapped once she pulls back from a close-up" {
  set_time_limit(4m)
  (width, height) = each((360, 640), (640, 360))
  tab = open_by_touch(playing.save_of([1], 5))
  tab.resize(width, height)
  tab.set_frame_rate(10)
  for way in [WayOut.show_all, :zoom_out, :pinch] {
    for timber in ["Loom room wall plate", "Loom room joist"] {
      playing.pick_from_list(tab, "Dairy joist")
      settle()
      expect covered(tab, picked_end) == []
      pull_back(tab, way)
      expect_house_clear(tab)
      tab.tap(timber)
      settle()
      expect tab.has_text(css(".bench h2"), timber)
    }
  }
}

test "however she pulls back, in any window, no button covers a beam or the oak" {
  set_time_limit(4m)
  tab = open_by_touch(playing.save_of([1], 5))
  tab.set_frame_rate(5)
  (width, heights) = each(
    (360, [640, 740]),
    (390, [664, 844]),
    (640, [360, 561]),
    (740, [360, 640]),
    (844, [390, 640]),
    (961, [360, 561]),
  )
  for height in heights {
    tab.resize(width, height)
    for way in WayOut.all {
      playing.pick(tab, if Int(way) % 2 == 0 { "Dairy joist" } else { "The fresh oak" })
      settle()
      if Int(way) % 2 == 0 { expect covered(tab, picked_end) == [] }
      pull_back(tab, way)
      expect_house_clear(tab)
    }
  }
}

// Taps one point of the window, whatever has come to be there.
fn tap_at(tab: BrowserTab, x: F64, y: F64) {
  page = tab.bounding_box(css(".page"))
  tab.finger_down(css(".page"), x - page.x, y - page.y)
  tab.finger_up()
}

// Taps a timber in the whole house, and again after each pause. Returns where its close-up is.
fn close_up_after_taps(tab: BrowserTab, timber: Str, pauses: [Duration]) -> BoundingBox {
  tab.set_reduced_motion(true)
  if tab.is_visible("Whole house") { tab.press_in("Whole house", "enter") }
  tab.focus("How it works")
  wait(300ms)
  tab.set_reduced_motion(false)
  (x, y) = middle_of(tab.bounding_box(css(".beam[aria-label='{timber}'] > .halo")))
  tap_at(tab, x, y)
  for pause in pauses {
    wait(pause)
    tap_at(tab, x, y)
  }

  wait(1500ms)
  expect tab.attribute(css(".beam.picked"), "aria-label") == timber
  tab.bounding_box(picked_halo)
}

fn open_on_phone(width: Int, height: Int) -> BrowserTab {
  tab = open_by_touch(playing.save_of([1], 0))
  tab.resize(width, height)
  tab.set_frame_rate(10)
  tab
}

test "a double tap on the wall plate ends in the close-up that one tap gives" {
  set_time_limit(4m)
  (width, height) = each((360, 640), (640, 360), (844, 390))
  tab = open_on_phone(width, height)
  once = close_up_after_taps(tab, "Loom room wall plate", [])
  for pause in [120ms, 300ms] {
    expect close_up_after_taps(tab, "Loom room wall plate", [pause]) == once
    expect is_within(tab.bounding_box(picked_end), tab.bounding_box(frame))
  }
}

// By the second tap, the picture has moved and the page may have scrolled.
test "a double tap on any beam or the oak, quick or slow, ends in its close-up" {
  set_time_limit(4m)
  (width, height, turn) = each((360, 640, 0), (640, 360, 1), (640, 360, 2))
  tab = open_on_phone(width, height)
  pauses = [100ms, 300ms, 450ms]
  for at, site in Site.all {
    end = close_up_after_taps(tab, site.label(), [pauses[(at + turn) % 3]])
    expect_centered(tab, picked_halo)
    outer = tab.bounding_box(frame)
    expect 0.8 * outer.height < end.height < outer.height and tab.is_focused(playing.strip)
  }

  expect close_up_after_taps(tab, "The fresh oak", [pauses[turn]])
    == close_up_after_taps(tab, "The fresh oak", [])
}
