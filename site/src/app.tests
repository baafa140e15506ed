import test_tabs { css, open_tab, wait }
import ./playing

with test_tabs

test "the page opens on a house of five rooms" {
  tab = open_tab("/")
  expect tab.texts(css("h1")) == ["Rings in the Rafters"]
  expect tab.count(css(".wing")) == 5
}

test "README.md's example dates the dairy" {
  set_time_limit(2m)
  tab = open_tab("/?house=1")
  expect tab.is_visible("The chain reaches back to 1891")
  for (button, timber, year) in [
    ("Find a beam", "Hall ridge beam", 1959),
    ("Next beam", "Loom room purlin", 1926),
    ("Next beam", "Dairy purlin", 1896),
    ("Next beam", "Dairy sill", 1896),
  ] {
    playing.press(tab, button)
    expect tab.has_text(css(".bench h2"), timber) and playing.ring_year(tab) == 1945
    playing.slide_to(tab, year)
    expect playing.advice(tab) == "That's a match. Pin it!"
    playing.press(tab, "Pin it here")
  }

  expect tab.texts(css(".verdict"))[0] == "1897, 93 years later"
  expect playing.tones(tab, ".floor")[0] == "added"
}

test "nothing spills or overlaps on a phone, a tablet or a low laptop screen" {
  (width, height) = each((360, 740), (820, 1100), (1366, 650))
  tab = playing.open_with_dates(3, 6)
  tab.resize(width, height)
  tab.click("Next beam")
  wait(2s)
  expect not tab.overflows_horizontally(css("html"))
  (plan, key) = (tab.bounding_box(css(".plan")), tab.bounding_box(css(".key")))
  expect plan.y + plan.height <= key.y

  // The beam and the rings that are being matched are in view together.
  strip = tab.bounding_box(playing.strip)
  expect tab.bounding_box(css("#camera")).y >= 0.0 and strip.y + strip.height <= F64(height) + 1.0
}

test "clicking and typing at random does no harm" {
  set_time_limit(2m)
  playing.open_with_dates(2, each(0, 14, 15)).run_random_steps(30)
}

test "nor does it in a worn house" {
  set_time_limit(2m)
  playing.open_with_save(playing.save_with_answers(1008, each(0, 5))).run_random_steps(30)
}
