import test_tabs { BrowserTab, css, wait }
import ./measuring { frame, middle_of }
import ./playing { open_at, pick }

with test_tabs

// The labels of the timbers that Tab stops at in the picture, and in the list of rooms.
fn tab_stops(tab: BrowserTab) -> (List<Text>, List<Text>) {
  var in_picture = List<Text>(), in_list = List<Text>()
  tab.focus("How it works")
  while not tab.is_focused(css(".rooms li:last-child .chip:last-child")) {
    tab.press("tab")
    label = tab.attribute(css(":focus"), "aria-label") else continue
    if tab.count(css(".beam:focus")) == 1 { in_picture.push(label) }
    if tab.count(css(".chip:focus")) == 1 { in_list.push(label) }
  }

  (in_picture, in_list)
}

test "in a close-up, Tab skips the timbers that are out of the frame, but not the list of rooms" {
  set_time_limit(2m)
  tab = open_at(1366, 768)
  tab.click("Hall ridge beam")
  wait(2s)
  (in_close_up, in_list) = tab_stops(tab)
  expect in_close_up == ["Hall ridge beam"] and in_list.size == 15
  tab.click("Whole house")
  wait(2s)
  expect tab_stops(tab).0 == ["The fresh oak"] + Site.all.map(site => site.label())
}

// The timbers of which some part is drawn inside the frame, by the browser's own measure.
fn in_frame(tab: BrowserTab) -> List<Text> {
  outer = tab.bounding_box(frame)
  var seen = List<Text>()

  // The oak is round, and a little smaller than its halo.
  halo = tab.bounding_box(css("circle.halo"))
  (x, y) = middle_of(halo)
  across = x - x.clamp(outer.x, outer.x + outer.width)
  down = y - y.clamp(outer.y, outer.y + outer.height)
  if across.hypot(down) < 0.45 * halo.width { seen.push("The fresh oak") }
  for at, end in tab.bounding_boxes(css(".shadow")) {
    if end.overlaps(outer) { seen.push(Site.all[at].label()) }
  }

  seen
}

test "wherever the camera is, Tab stops at just the timbers in the frame, and doesn't move it" {
  set_time_limit(4m)
  (width, height, timber) = each(
    (1366, 768, "Dairy sill"),
    (390, 800, "The fresh oak"),
    (1920, 600, "Loom room wall plate"),
  )
  tab = open_at(width, height)
  tab.set_reduced_motion(true)
  pick(tab, timber)
  for keys in ["", "- - left", "- up right right", "- down"] {
    for key in keys.words() { tab.press_in("The farmhouse", key) }
    wait(500ms)
    (seen, before) = (in_frame(tab), picture_in_frame(tab))
    expect tab_stops(tab).0 == seen and picture_in_frame(tab) == before
  }
}

fn picture_in_frame(tab: BrowserTab) -> (F64, F64) {
  (picture, outer) = (tab.bounding_box(css(".picture")), tab.bounding_box(frame))
  ((picture.x - outer.x).round(), (picture.y - outer.y).round())
}
