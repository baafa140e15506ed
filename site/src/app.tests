import test_tabs { css, open_tab, wait }
import ./playing

with test_tabs

test "the page opens on a house of five rooms" {
  tab = open_tab("/")
  expect tab.texts(css("h1")) == ["Rings in the Rafters"]
  expect tab.count(css(".wing")) == 5
}

test "the guide opens and closes" {
  tab = open_tab("/")
  tab.click("How it works")
  expect tab.is_visible("How to date a house")
  tab.click("Back to the house")
  expect not tab.is_visible("How to date a house")
}

test "the guide gives the figures that are proved" {
  tab = open_tab("/")
  tab.click("How it works")
  steps = tab.texts(css("dialog li"))
  expect steps[1].ends_with(
    "at least 85% of the rings agree, and at any other no more than 60% do."
  )
  expect steps[2].ends_with("once the chain overlaps it by 40 years.")
}

test "the guide mentions Take it back" {
  tab = open_tab("/?house={each(1, 1001)}")
  tab.click("How it works")
  expect tab.has_text(css("dialog"), "pick it and press Take it back, which")
}

test "a worn house's guide explains its rules, and opens at its top on a phone" {
  tab = playing.open_at(360, 640)
  tab.click("How it works")
  expect not tab.has_text(css("dialog ol"), "sapwood")
  tab.visit("/?house=1001")
  tab.click("How it works")
  for rule in ["9 to 41 rings", "after 2025", "at least 20 years", "empty mortise", "Can't tell:"] {
    expect tab.has_text(css("dialog ol"), rule)
  }

  wait(1s)
  expect tab.bounding_box(css("dialog h2")).y > 0.0
}

test "nothing spills or overlaps on a phone, a tablet or a low laptop screen" {
  (width, height) = each((360, 740), (820, 1100), (1366, 650))
  tab = playing.open_with_dates(3, 6)
  tab.resize(width, height)
  tab.click("Next beam")
  wait(2s)
  expect not tab.overflows_horizontally(css("html"))
  (plan, key) = (tab.bounding_box(css(".plan")), tab.bounding_box(css(".key")))
  expect plan.y + plan.height <= key.y

  // The beam and the rings that are being matched are in view together.
  strip = tab.bounding_box(playing.strip)
  expect tab.bounding_box(css("#camera")).y >= 0.0 and strip.y + strip.height <= F64(height) + 1.0
}

test "clicking and typing at random does no harm" {
  set_time_limit(2m)
  playing.open_with_dates(2, each(0, 14, 15)).run_random_steps(30)
}

test "nor does it in a worn house" {
  set_time_limit(2m)
  playing.open_with_save(playing.save_with_answers(1008, each(0, 5))).run_random_steps(30)
}
