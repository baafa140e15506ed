import test_tabs { css, open_tab, wait }
import ./playing

with test_tabs

test "the page opens on a house of five rooms" {
  tab = open_tab("/")
  expect tab.texts(css("h1")) == ["Rings in the Rafters"]
  expect tab.count(css(".wing")) == 5
}

test "nothing spills or overlaps on a phone, a tablet or a low laptop screen" {
  (width, height) = each((360, 740), (820, 1100), (1366, 650))
  tab = playing.open_with_dates(3, 6)
  tab.resize(width, height)
  tab.click("Next beam")
  wait(2s)
  expect not tab.overflows_horizontally(css("html"))
  (plan, key) = (tab.bounding_box(css(".plan")), tab.bounding_box(css(".key")))
  expect plan.y + plan.height <= key.y

  // The beam and the rings that are being matched are in view together.
  strip = tab.bounding_box(playing.strip)
  expect tab.bounding_box(css("#camera")).y >= 0.0 and strip.y + strip.height <= F64(height) + 1.0
}

test "clicking and typing at random does no harm" {
  set_time_limit(2m)
  playing.open_with_dates(2, each(0, 14, 15)).run_random_steps(30)
}

test "nor does it in a worn house" {
  set_time_limit(2m)
  playing.open_with_save(playing.save_with_answers(1008, each(0, 5))).run_random_steps(30)
}
