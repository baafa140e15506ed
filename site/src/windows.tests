// What's in view in windows of each size.
import test_tabs { BoundingBox, BrowserTab, css, open_blank_tab, wait }
import ./playing { open_at, strip }

with test_tabs

const beam = css(".picked .shadow")
const frame = css("#camera")

// The browser scrolls by whole pixels, so an edge may be a part of one out.
fn is_within(inner: BoundingBox, outer: BoundingBox) -> Bool {
  inner.x > outer.x - 1.0
    and inner.y > outer.y - 1.0
    and inner.x + inner.width < outer.x + outer.width + 1.0
    and inner.y + inner.height < outer.y + outer.height + 1.0
}

fn window_of(width: Int, height: Int) -> BoundingBox {
  BoundingBox { x: 0.0, y: 0.0, width: F64(width), height: F64(height) }
}

// The beam's whole end, its name, the sliding rings and the pin, or the button that replaces it.
fn expect_work_in_view(tab: BrowserTab, width: Int, height: Int) {
  for part in [beam, css(".bench h2"), strip, css(".bench button:last-child")] {
    expect is_within(tab.bounding_box(part), window_of(width, height))
  }

  end = tab.bounding_box(beam)
  expect is_within(end, tab.bounding_box(frame))
  expect not tab.bounding_boxes(css(".scene button")).any(button => button.overlaps(end))
  expect not tab.overflows_horizontally(css("html"))
}

test "on a phone, a picked beam is in view with its name, its rings and the pin" {
  set_time_limit(2m)
  (width, height) = each((740, 360), (640, 360), (844, 390), (360, 640))
  tab = open_at(width, height)
  for target in ["Hall ridge beam", "Hall ridge beam, ready to be dated"] {
    tab.click(target)
    wait(2s)
    expect_work_in_view(tab, width, height)
    expect tab.is_visible("Pin it here")
    tab.click("Whole house")
    wait(2s)
  }
}

// These are the least sizes, and those on each side of a change of layout.
const widths = [360, 640, 641, 960, 961, 1920]
const heights = [360, 560, 561, 640, 721, 960]

// A finger gets larger buttons.
fn open_by_touch(save: Str) -> BrowserTab {
  tab = open_blank_tab()
  tab.add_touch_screen()
  tab.set_reduced_motion(true)
  tab.store(:local, playing.save_key, save)
  tab.visit("/")
  tab
}

test "in any window of 640 by 360 or more, a picked beam and its bench are in view together" {
  set_time_limit(4m)

  // The first has the notice above it, and the second is at the picture's edge, with a long
  // finding.
  (save, timber) =
    each(("oak", "Hall ridge beam"), (playing.save_of([1], 15), "Loom room wall plate"))
  (tab, width) = (open_by_touch(save), each(widths))
  for height in heights {
    if max(width, height) < 640 { continue }
    tab.resize(width, height)
    tab.click(css(".chip[aria-label^='{timber}']"))
    wait(100ms)
    expect_work_in_view(tab, width, height)
  }
}

// How high the type of the ring numbers is on the screen. Their line is 88 units long.
fn type_pixels(tab: BrowserTab) -> F64 {
  line = tab.bounding_box(css(".measuring-line > path"))
  playing.number_in(tab, ".measuring-line", "font-size") * line.width.hypot(line.height) / 88.0
}

test "on a phone, the ring numbers can be read" {
  set_time_limit(2m)
  (width, height) = each((390, 664), (640, 360), (740, 360), (844, 390), (360, 640))
  tab = open_at(width, height)
  tab.click("Hall ridge beam")
  wait(2s)
  numbers = tab.bounding_boxes(css(".decade text"))
  expect type_pixels(tab) >= 10.0 and numbers.size >= 4
  for at, number in numbers {
    expect not numbers[..at].any(other => other.overlaps(number))
  }
}

// How far along the measuring line a number's middle is. The line slants up to the right.
fn along_line(box: BoundingBox) -> F64 {
  (box.x + box.width / 2.0 - box.y - box.height / 2.0) / 2.0.sqrt()
}

test "ring numbers are large enough and apart, on any timber and at any zoom" {
  set_time_limit(4m)
  tab = open_by_touch(playing.save_of([1], 1))
  timber = each("The fresh oak", "Hall ridge beam", "Kitchen joist")
  for (width, height) in [(640, 360), (390, 800), (1366, 768)] {
    tab.resize(width, height)
    playing.pick(tab, timber)
    for key in ["+", "-", "-", "-", "-"] {
      wait(400ms)
      (size, numbers) = (type_pixels(tab), tab.bounding_boxes(css(".decade text")).map(along_line))
      expect size >= 10.0
      for at in 1..numbers.size { expect numbers[at - 1] - numbers[at] >= 1.15 * size }
      tab.press_in("The farmhouse", key)
    }
  }
}

// How much of the frame's shorter side the beam takes up.
fn share_of_frame(tab: BrowserTab) -> F64 {
  outer = tab.bounding_box(frame)
  tab.bounding_box(beam).height / min(outer.width, outer.height)
}

test "turning the phone fits the beam again, until she has zoomed" {
  set_time_limit(2m)
  tab = open_at(390, 800)
  tab.click("Hall ridge beam")
  playing.slide_to(tab, 1950)
  wait(2s)
  for (width, height) in [(800, 390), (390, 800)] {
    tab.resize(width, height)
    wait(2s)
    expect_work_in_view(tab, width, height)
    expect 0.85 < share_of_frame(tab) < 0.9 and type_pixels(tab) >= 10.0
    expect playing.bark_year(tab) == 1950 and tab.is_visible("13 of 60 rings agree")
  }

  for _ in 0..2 { tab.click("Zoom in") }
  wait(1s)
  tab.resize(800, 390)
  wait(2s)
  expect share_of_frame(tab) > 1.5
}
