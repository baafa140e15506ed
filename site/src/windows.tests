// What's in view in windows of each size.
import test_tabs { BoundingBox, BrowserTab, css, wait }
import ./measuring { expect_centered, frame, is_within, middle_of, picked_end, share_of_frame }
import ./playing { open_at, open_by_touch, pick_from_list, strip, wait_out_double_press }

with test_tabs

fn window_of(width: Int, height: Int) -> BoundingBox {
  BoundingBox { x: 0.0, y: 0.0, width: F64(width), height: F64(height) }
}

// The beam's whole end, its name, the sliding rings and the pin, or the button that replaces it.
fn expect_work_in_view(tab: BrowserTab, width: Int, height: Int) {
  for part in [picked_end, css(".bench h2"), strip, css(".bench button:last-child")] {
    expect is_within(tab.bounding_box(part), window_of(width, height))
  }

  end = tab.bounding_box(picked_end)
  expect is_within(end, tab.bounding_box(frame))
  expect not tab.bounding_boxes(css(".scene button")).any(button => button.overlaps(end))
  expect not tab.overflows_horizontally(css("html"))
}

test "on a phone, a picked beam is in view with its name, its rings and the pin" {
  set_time_limit(2m)
  (width, height) = each((740, 360), (640, 360), (844, 390), (360, 640))
  tab = open_at(width, height)
  for target in ["Hall ridge beam", "Hall ridge beam, ready to be dated"] {
    tab.click(target)
    wait(2s)
    expect_work_in_view(tab, width, height)
    expect tab.is_visible("Pin it here")
    tab.click("Whole house")
    wait(2s)
  }
}

// These are the least sizes, and those on each side of a change of layout.
const widths = [360, 640, 641, 960, 961, 1920]
const heights = [360, 560, 561, 640, 721, 960]

test "in any window of 640 by 360 or more, a picked beam and its bench are in view together" {
  set_time_limit(4m)

  // The first has the notice above it, and the second is at the picture's edge, with a long
  // finding.
  (save, timber) =
    each(("oak", "Hall ridge beam"), (playing.save_of([1], 15), "Loom room wall plate"))
  (tab, width) = (open_by_touch(save), each(widths))
  for height in heights {
    if max(width, height) < 640 { continue }
    tab.resize(width, height)
    pick_from_list(tab, timber)
    wait(100ms)
    expect_work_in_view(tab, width, height)
  }
}

// How high the type of the ring numbers is on the screen. Their line is 88 units long.
fn type_pixels(tab: BrowserTab) -> F64 {
  line = tab.bounding_box(css(".measuring-line > path"))
  playing.number_in(tab, ".measuring-line", "font-size") * line.width.hypot(line.height) / 88.0
}

test "on a phone, the ring numbers can be read" {
  set_time_limit(2m)
  (width, height) = each((390, 664), (640, 360), (740, 360), (844, 390), (360, 640))
  tab = open_at(width, height)
  tab.click("Hall ridge beam")
  wait(2s)
  numbers = tab.bounding_boxes(css(".decade text"))
  expect type_pixels(tab) >= 10.0 and numbers.size >= 4
  for at, number in numbers {
    expect not numbers[..at].any(other => other.overlaps(number))
  }
}

// How far along the measuring line a number's middle is. The line slants up to the right.
fn along_line(box: BoundingBox) -> F64 {
  (x, y) = middle_of(box)
  (x - y) / 2.0.sqrt()
}

test "ring numbers are large enough and apart, on any timber and at any zoom" {
  set_time_limit(4m)
  tab = open_by_touch(playing.save_of([1], 1))
  timber = each("The fresh oak", "Hall ridge beam", "Kitchen joist")
  for (width, height) in [(640, 360), (390, 800), (1366, 768)] {
    tab.resize(width, height)
    playing.pick(tab, timber)
    for key in ["+", "-", "-", "-", "-"] {
      wait(400ms)
      (size, numbers) = (type_pixels(tab), tab.bounding_boxes(css(".decade text")).map(along_line))
      expect size >= 10.0
      for at in 1..numbers.size { expect numbers[at - 1] - numbers[at] >= 1.15 * size }
      tab.press_in("The farmhouse", key)
    }
  }
}

test "turning the phone fits the beam again, until she has zoomed" {
  set_time_limit(2m)
  tab = open_at(390, 800)
  tab.click("Hall ridge beam")
  playing.slide_to(tab, 1950)
  wait(2s)
  for (width, height) in [(800, 390), (390, 800)] {
    tab.resize(width, height)
    wait(2s)
    expect_work_in_view(tab, width, height)
    expect 0.85 < share_of_frame(tab, picked_end) < 0.9 and type_pixels(tab) >= 10.0
    expect playing.ring_year(tab) == 1950 and tab.is_visible("13 of 60 rings agree")
  }

  for _ in 0..2 { tab.click("Zoom in") }
  wait(1s)
  tab.resize(800, 390)
  wait(2s)
  expect share_of_frame(tab, picked_end) > 1.5
}

fn expect_fitted(tab: BrowserTab) {
  expect 0.8 < share_of_frame(tab, picked_end) < 0.9
  expect_centered(tab, picked_end)
}

fn line_in_frame(tab: BrowserTab) -> BoundingBox {
  line = tab.bounding_box(css(".measuring-line > path"))
  BoundingBox { ..line, y: line.y - tab.bounding_box(frame).y }
}

test "a change of window leaves the close-up as if it had been picked there" {
  set_time_limit(4m)
  tab = open_by_touch("oak")
  timber = each("The fresh oak", "Hall ridge beam")
  playing.pick(tab, timber)
  if timber == "Hall ridge beam" { tab.click("Hint") }
  bench = tab.texts(css(".bench header, .ring-year"))
  for (width, height) in [
    (640, 360), (360, 640), (844, 390), (820, 1180), (1180, 820), (390, 664),
  ] {
    tab.resize(width, height)
    wait(200ms)
    expect tab.texts(css(".bench header, .ring-year")) == bench
    if timber == "Hall ridge beam" { expect_work_in_view(tab, width, height) }
    refitted = line_in_frame(tab)
    playing.pick(tab, timber)
    wait(200ms)
    expect is_within(refitted, line_in_frame(tab)) and is_within(line_in_frame(tab), refitted)
  }
}

type Meddling = in_flight | double_click | tap | zoom_then_pick | drag | wheel | arrow | in_and_out

test "a turn fits the beam again, just when she hasn't panned or zoomed since picking it" {
  set_time_limit(2m)
  meddling = each(Meddling.all)
  tab = open_at(390, 800)
  if meddling == :double_click { tab.double_click("Hall girder") } else { tab.click("Hall girder") }
  wait(if meddling == :in_flight { 300ms } else { 1500ms })
  match meddling {
    :in_flight | :double_click => {}
    :tap => tab.tap(frame)
    :zoom_then_pick => {
      tab.click("Zoom out")
      playing.pick(tab, "Hall girder")
    }
    :drag => {
      tab.hover(frame)
      tab.pointer_down()
      tab.point_at(frame, 100.0, 100.0)
      tab.pointer_up()
    }
    :wheel => tab.scroll_by("The farmhouse", 0.0, -100.0)
    :arrow => tab.press_in("The farmhouse", "left")
    :in_and_out => for button in ["Zoom out", "Zoom in"] { tab.click(button) }
  }

  if meddling != :in_flight { wait(1500ms) }
  picture = css(".picture")
  scale_before = tab.bounding_box(picture).width / 390.0
  tab.resize(800, 390)
  wait(1500ms)
  if meddling is :in_flight | :double_click | :tap | :zoom_then_pick {
    expect_fitted(tab)
  } else {
    expect (tab.bounding_box(picture).width / tab.bounding_box(frame).width).is_near(
      scale_before,
      0.1,
    )
  }
}

test "a turn doesn't scroll her away from the findings" {
  set_time_limit(2m)
  (width, height) = each((390, 800), (640, 360), (360, 640))
  tab = open_at(width, height)
  tab.click("Hall ridge beam")
  wait(2s)
  tab.scroll_by(css(".bench h2"), 0.0, 2000.0)
  for (across, down) in [(width, height), (height, width), (width, height)] {
    tab.resize(across, down)
    wait(500ms)

    // The findings take up most of the window.
    findings = tab.bounding_box(css(".notebook"))
    expect findings.y < F64(down) / 2.0 < findings.y + findings.height
  }
}

const worn_windows = [(360, 640), (640, 360), (1366, 768)]

test "a picked worn beam is in view with its bench, and no other beam's span is cut off by it" {
  set_time_limit(4m)
  (width, height) = each(worn_windows)
  tab = open_by_touch(playing.save_of([1001], 11))
  tab.resize(width, height)

  // The first is ready to be pinned, and the second has a span.
  for timber in ["Hall girder", "Parlor purlin"] {
    pick_from_list(tab, timber)
    wait(100ms)
    expect_work_in_view(tab, width, height)
    expect_apart_within(tab.bounding_boxes(css(".sample text")), tab.bounding_box(strip))
    expect not tab.is_visible(css(".tag"))
  }
}

test "a worn beam's rings hold still as the advice changes" {
  set_time_limit(2m)
  (width, height) = each(worn_windows)
  tab = open_by_touch(playing.save_of([1001], 11))
  tab.resize(width, height)
  playing.pick(tab, "Hall girder")
  before = tab.bounding_box(strip)
  playing.slide_to(tab, 1800)
  expect tab.is_visible("That's a match. Pin it!") and tab.bounding_box(strip) == before
}

// Lines of type may share a pixel.
fn expect_apart_within(boxes: [BoundingBox], outer: BoundingBox) {
  expect not boxes.is_empty()
  for at, box in boxes {
    core = BoundingBox { ..box, y: box.y + 1.0, height: box.height - 2.0 }
    expect is_within(box, outer)
    expect boxes[..at].filter(other => other.overlaps(core)) == []
  }
}

fn expect_question_in_view(tab: BrowserTab, width: Int, height: Int) {
  parts = css(".bench .words, .bench button, #time-scale")
  expect_apart_within(tab.bounding_boxes(parts), window_of(width, height))
  labels = css("#time-scale span, #time-scale .lane")
  expect_apart_within(tab.bounding_boxes(labels), tab.bounding_box(css("#time-scale")))
  expect not tab.overflows_horizontally(css("html"))
}

test "a room's time scale and its answers are in view together, and keys alone can answer" {
  set_time_limit(4m)
  (width, height) = each(worn_windows)
  tab = open_by_touch(playing.save_of([1001], 4))
  tab.resize(width, height)
  playing.pick(tab, "Loom room joist")
  playing.slide_to(tab, 1889)
  tab.press("enter")
  for reply in ["No. “Older”", "Right."] {
    wait_out_double_press()
    expect_question_in_view(tab, width, height)
    for key in ["tab", "enter"] { tab.press(key) }
    expect playing.advice(tab).starts_with(reply)
  }

  expect_question_in_view(tab, width, height)
}

test "in any window, a question that's opened from the list comes into view" {
  set_time_limit(4m)
  tab = open_by_touch(playing.save_of([1008], 15))
  for (width, height) in [(360, 640), (640, 360), (641, 561), (960, 640), (961, 561), (1366, 768)] {
    tab.resize(width, height)
    tab.click("Parlor: judge it")
    wait(100ms)
    way_back = tab.bounding_box("Whole house")
    expect not tab.bounding_boxes(css(".shadow, .tag")).any(part => part.overlaps(way_back))
    expect_question_in_view(tab, width, height)
  }
}

test "a reason that rules out the family's year is in view with its time scale" {
  set_time_limit(4m)
  (number, room) = each((1036, "Parlor"), (1513, "Hall"), (1962, "Hall"))
  tab = open_by_touch(playing.save_with_answers(number, 5))
  for (width, height) in worn_windows {
    tab.resize(width, height)
    tab.click(css(".verdict[aria-label^='{room}']"))
    wait(100ms)
    expect playing.advice(tab).contains("doesn't fit")
    expect_question_in_view(tab, width, height)
  }
}

test "no span or name is cut off or covered, in the top bar, the picture, the plan or the list" {
  set_time_limit(4m)
  tab = open_by_touch(
    each(
      playing.save_of([3], 15),
      playing.save_with_answers(1003, 5),
      playing.save_with_answers(1007, 5),
    )
  )
  for (width, height) in worn_windows {
    tab.resize(width, height)
    wait(100ms)
    for (parts, outer) in [
      (".top > *", ".top"),
      (".tag, .oak-tag, .scene button", "#camera"),
      (".plan .name, .plan .year", ".plan"),
      (".rooms b, .verdict, .chip", ".notebook"),
    ] {
      expect_apart_within(tab.bounding_boxes(css(parts)), tab.bounding_box(css(outer)))
    }

    for (words, around) in [
      (".tag text", ".tag rect"), (".year text", ".year rect"), (".chip small", ".chip"),
      (".chip span", ".chip"),
    ] {
      frames = tab.bounding_boxes(css(around))
      for at, box in tab.bounding_boxes(css(words)) { expect is_within(box, frames[at]) }
    }

    for part in ["html", ".top h1", ".progress"] {
      expect not tab.overflows_horizontally(css(part))
    }
  }
}

fn expect_bench_in_view(tab: BrowserTab, width: Int, height: Int) {
  expect_work_in_view(tab, width, height)
  parts = css(".picked .shadow, .bench .words, .bench button, #strip")
  expect_apart_within(tab.bounding_boxes(parts), window_of(width, height))
  expect not tab.overflows_horizontally(css(".bench header"))
}

test "a pinned beam is in view with its name, its rings, Take it back and the main button" {
  set_time_limit(4m)

  // The last has the longest main button, "Judge the loom room".
  tab = open_by_touch(
    each(playing.save_of([1], 15), playing.save_with_answers(1001, 5), playing.save_of([1001], 15))
  )
  for (width, height) in worn_windows {
    tab.resize(width, height)
    for timber in ["Loom room wall plate", "Loom room joist", "Kitchen joist", "Dairy sill"] {
      pick_from_list(tab, timber)
      wait(100ms)
      expect tab.texts(css(".bench button"))[0] == "Take it back"
      expect_bench_in_view(tab, width, height)
    }
  }
}

test "the work stays in view as a pin is taken back and made again, and the rings hold still" {
  set_time_limit(4m)
  (width, height) = each(worn_windows)
  tab = open_by_touch(playing.save_of([each(1, 1001)], 2))
  tab.resize(width, height)
  pick_from_list(tab, "Hall ridge beam")
  year = playing.ring_year(tab)
  playing.press(tab, "Take it back", :double_click)
  wait_out_double_press()
  expect_bench_in_view(tab, width, height)
  expect playing.advice(tab).ends_with("1 older date comes back when the chain reaches it.")

  // On a phone the second click lands on Hint, which neither takes the focus nor gives a hint.
  expect tab.is_visible("Hint") and tab.is_focused(strip)
  before = tab.bounding_box(strip)
  playing.slide_to(tab, year)
  expect tab.bounding_box(strip) == before
  tab.double_click("Pin it here")
  wait_out_double_press()
  expect_bench_in_view(tab, width, height)
  expect playing.status(tab).ends_with(": 2 of 15 timbers dated") and tab.is_focused("Next beam")
}
