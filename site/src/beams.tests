import test_tabs { BrowserTab, css, wait }
import ./playing { open_at, pick }

with test_tabs

// The labels of the timbers that Tab stops at in the picture, and in the list of rooms.
fn tab_stops(tab: BrowserTab) -> (List<Text>, List<Text>) {
  var in_picture = List<Text>(), in_list = List<Text>()
  tab.focus("How it works")
  while not tab.is_focused(css(".rooms li:last-child .chip:last-child")) {
    tab.press("tab")
    label = tab.attribute(css(":focus"), "aria-label") else continue
    if tab.count(css(".beam:focus")) == 1 { in_picture.push(label) }
    if tab.count(css(".chip:focus")) == 1 { in_list.push(label) }
  }

  (in_picture, in_list)
}

test "in a close-up, Tab skips the timbers that are out of the frame, but not the list of rooms" {
  set_time_limit(2m)
  tab = open_at(1366, 768)
  tab.click("Hall ridge beam")
  wait(2s)
  (in_close_up, in_list) = tab_stops(tab)
  expect in_close_up == ["Hall ridge beam"] and in_list.size == 15
  tab.click("Whole house")
  wait(2s)
  expect tab_stops(tab).0 == ["The fresh oak"] + Site.all.map(site => site.label())
}
