import test_tabs { BrowserTab, css, open_tab, wait }
import ./builder
import ./measuring { expect_centered, frame, is_within, picked_halo, share_of_frame }
import ./playing { number_in, pick }

with test_tabs

fn inside(label: Str, selector: Str) -> Text { css("[aria-label='{label}'] {selector}") }

test "every beam shows one ring for each year that its tree grew" {
  tab = open_tab("/")
  house = builder.build(1)
  for site in Site.all {
    timber = house.timber(site)
    expect tab.count(inside(site.label(), ".ring")) == timber.cut - timber.first_year() + 1
  }

  expect tab.count(inside("The fresh oak", ".ring")) == house.oak.size
}

test "picking a beam closes in on it, and Whole house steps back" {
  tab = open_tab("/")
  halo = inside("Kitchen joist", ".halo")
  expect share_of_frame(tab, halo) < 0.1 and not tab.is_visible("Whole house")
  tab.click("Kitchen joist")
  wait(2s)
  expect 0.9 < share_of_frame(tab, halo) < 1.1
  expect_centered(tab, halo)
  tab.click("Whole house")
  wait(2s)
  expect share_of_frame(tab, halo) < 0.1 and tab.count(css(".measuring-line")) == 0
}

test "a drag that starts on a beam pans the house, and doesn't pick the beam" {
  tab = open_tab("/")
  tab.click("Zoom in")
  wait(1s)
  before = tab.bounding_box("Kitchen purlin")
  tab.hover("Kitchen purlin")
  tab.pointer_down()
  tab.point_at(frame, 600.0, 200.0)
  tab.pointer_up()
  wait(2s)
  expect tab.bounding_box("Kitchen purlin").x > before.x + 50.0
  expect tab.count(css(".beam.picked")) == 0
}

test "the oak's decades are labeled back from the present" {
  tab = open_tab("/")
  tab.press_in("The fresh oak", "enter")
  wait(2s)
  expect tab.texts(css(".decade")).first_items(3) == ["2020", "2010", "2000"]
  expect playing.advice(tab).ends_with("its 136 rings take you to 1891.")
}

test "a beam's rings are drawn to scale, and are counted from the pith until it's dated" {
  widths = builder.build(1).timber(:hall_ridge).rings
  tab = open_tab("/")
  pick(tab, "Hall ridge beam")
  for ring in [0, 1, 38, 88] {
    line = ".picked .ring:nth-child({ring + 1})"
    outer_edge =
      number_in(tab, line, "transform") * (1.0 + number_in(tab, line, "stroke-width") / 2.0)
    expect outer_edge.is_near(88.0 * F64(widths[ring..].sum()) / F64(widths.sum()), 0.001)
  }

  wait(2s)
  expect tab.texts(css(".decade")).join(" ") == "80 70 60 50 40 30 20 10"
}

test "a beam that's out of the frame can be picked by keyboard, even in mid flight" {
  tab = open_tab("/")
  pick(tab, "Dairy sill")
  wait(each(800ms, 2s))
  pick(tab, "Parlor ridge beam")
  wait(2s)
  expect_centered(tab, picked_halo)
}

test "a dated beam's decades are marked on the rings that grew in them" {
  widths = builder.build(1).timber(:hall_ridge).rings
  tab = playing.open_with_dates(1, 1)
  pick(tab, "Hall ridge beam")
  wait(2s)
  expect tab.texts(css(".decade")).join(" ") == "1950 1940 1930 1920 1910 1900 1890 1880"
  for (nth, ring) in [(1, 9), (8, 79)] {
    middle = 88.0 * (F64(widths[ring + 1..].sum()) + F64(widths[ring]) / 2.0) / F64(widths.sum())
    expect number_in(tab, ":nth-child({nth} of .decade)", "transform").is_near(middle, 0.001)
  }
}

test "zooming in by keyboard while the camera pulls back isn't undone" {
  tab = open_tab("/")
  pick(tab, "Hall ridge beam")
  wait(2s)
  tab.press_in("Whole house", "enter")
  wait(900ms)
  tab.press_in("Zoom in", "enter")
  wait(2s)
  expect tab.is_visible("Whole house")
}

test "any way of moving the picture ends a flight" {
  set_time_limit(2m)
  tab = open_tab("/")
  pick(tab, "Hall girder")
  wait(2s)
  tab.click("Whole house")
  wait(200ms)
  match each("+", "-", "left", "up", "Zoom in", "Zoom out", "wheel") {
    "wheel" => tab.scroll_by(frame, 0.0, -100.0)
    button if button.starts_with("Zoom") => tab.press_in(button, "enter")
    key => tab.press_in("The farmhouse", key)
  }

  // At the end of the flight, the beam would take up less than a tenth of the frame.
  wait(2s)
  expect share_of_frame(tab, inside("Hall girder", ".halo")) > 0.2
}

test "a double click on a beam closes in on it, though it also zooms" {
  tab = open_tab("/")
  tab.double_click("Kitchen joist")
  wait(2s)
  expect 0.9 < share_of_frame(tab, picked_halo) < 1.1
}

fn expect_close_up_of(tab: BrowserTab, label: Str) {
  expect tab.has_text(css(".bench h2"), label)
  expect 0.9 < share_of_frame(tab, inside(label, ".halo")) < 1.1
  expect_centered(tab, inside(label, ".halo"))
}

test "quick clicks on two beams are no double click, so the second is picked" {
  tab = playing.open_at(1366, 768)
  tab.click("Hall ridge beam")
  wait(100ms)
  tab.click("Kitchen joist")
  wait(2s)
  expect_close_up_of(tab, "Kitchen joist")
}

test "Space on a beam closes in on it, and tries no pin" {
  tab = playing.open_at(1366, 768)
  tab.press_in("Hall ridge beam", "space")
  wait(2s)
  expect_close_up_of(tab, "Hall ridge beam")
  expect playing.advice(tab).starts_with("Drag it")
}

test "Space on the oak closes in on it" {
  tab = playing.open_at(1366, 768)
  tab.press_in("The fresh oak", "space")
  wait(2s)
  expect tab.texts(css(".bench h2")) == ["The fresh oak"]

  // The close-up is of the quarter that has the measuring line.
  line = css(".measuring-line > path")
  expect is_within(tab.bounding_box(line), tab.bounding_box(frame))
  expect share_of_frame(tab, line) > 0.5
}
