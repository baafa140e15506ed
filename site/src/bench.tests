import test_tabs { css, open_tab, wait }
import ./builder
import ./playing { advice, ring_year, date, number_in, pick, slide_to, strip }

with test_tabs

test "a timber is slid until it matches, and pinning it carries the chain back" {
  tab = open_tab("/")
  expect tab.is_visible("The chain reaches back to 1891")
  tab.click("Find a beam")
  expect tab.count(css(".chain .bar")) == 136
  expect tab.texts(css(".bench h2"))
    == ["Hall ridge beam 89 rings. Sawn at a mill, so cut in 1880 or later."]
  expect tab.is_focused(strip) and tab.count(css(".sample.matching")) == 0
  slide_to(tab, 1960)
  tab.click("A year earlier")
  expect advice(tab) == "That's a match. Pin it!" and tab.count(css(".sample.matching")) == 1
  tab.click("Pin it here")
  expect advice(tab).starts_with("It grew from 1871, and was cut at the end of 1959.")
  expect tab.count(css(".chain .bar")) == 156 and tab.is_focused("Next beam")
  wait(2s)
  expect tab.texts(css(".decade")).first_items(2) == ["1950", "1940"]
  tab.click("Whole house")
  expect tab.is_visible("The chain reaches back to 1871") and tab.texts(css(".tag")) == ["1959"]
}

test "the bars, the dots and the count are those of the rings themselves" {
  house = builder.build(1)
  widths = house.timber(:hall_ridge).rings
  tab = open_tab("/")
  pick(tab, "Hall ridge beam")
  for year in [2026, 1959, 1941] {
    slide_to(tab, year)
    under = house.oak[2026 - year..].first_items(89)
    dots = List
      .filled_by(under.size, ring => ring)
      .filter(ring => -9 <= under[ring] - widths[ring] <= 9)
      .map(ring => ".agrees[cx='{-7 * ring}']")
    agreeing = dots.size
    expect tab.texts(css(".gauge")) == ["{agreeing} of {under.size} rings agree"]
    expect tab.count(css(".agrees")) == agreeing and tab.count(css(dots.join(", "))) == agreeing
    expect number_in(tab, ".level", "style") == F64(agreeing * 100 / under.size)
    expect tab.attribute(css(".sample"), "transform") == "translate({(year - 2026) * 7} 108)"
  }

  expect number_in(tab, ".gauge .mark", "style") == 85.0
  for ring in [0, 1, 38, 88] {
    bar = ".bar[x='{-7 * ring - 3}']"
    expect number_in(tab, ".sample {bar}", "height").is_near(F64(widths[ring]) * 0.64, 0.01)
    expect number_in(tab, ".chain {bar}", "height").is_near(F64(house.oak[ring]) * 0.64, 0.01)
  }
}

test "a wrong pin is refused, until the timber is moved" {
  tab = open_tab("/")
  date(tab, "Hall ridge beam", 1960)
  expect advice(tab) == "That's no better than chance, so it isn't 1960. Keep sliding."
  expect tab.count(css(".chain .bar")) == 136
  tab.click("A year later")
  expect ring_year(tab) == 1961 and advice(tab).starts_with("Drag it")
}

// In this house, the oak alone overlaps the purlin by just forty rings, so a timber that's pushed
// back onto the oak lands on its true year.
test "a refusal doesn't follow the timber when another tab shortens the chain" {
  (first, second) = (playing.open_with_dates(623, 1), open_tab("/"))
  date(first, "Loom room purlin", 1930)
  expect advice(first) == "That's no better than chance, so it isn't 1930. Keep sliding."
  second.click("Start over")
  second.click("Forget the dates")
  expect ring_year(first) == 1937 and advice(first) == "That's a match. Pin it!"
}

test "only the timbers that the chain reaches glow, and the others can't be slid" {
  tab = open_tab("/")
  expect tab.count(css(".beam.ready")) == 1
  pick(tab, "Loom room purlin")
  expect advice(tab).starts_with("The chain doesn't reach") and not tab.is_visible("Pin it here")
  tab.press("enter")
  expect tab.texts(css(".ring-year")) == ["?"] and tab.count(css(".agrees")) == 0
  date(tab, "Hall ridge beam", 1959)
  expect tab.attribute(css(".beam.ready"), "aria-label") == "Loom room purlin"
}

test "a double click on the pin stays with the timber, which can't then be moved" {
  tab = open_tab("/")
  pick(tab, "Hall ridge beam")
  slide_to(tab, 1959)
  tab.double_click("Pin it here")
  tab.press_in(strip, "left")
  expect ring_year(tab) == 1959 and tab.has_text(css(".bench h2"), "Hall ridge beam")
}

test "picking the same timber again leaves it where it was slid to" {
  tab = open_tab("/")
  pick(tab, "Hall ridge beam")
  slide_to(tab, 1990)
  pick(tab, "Hall ridge beam")
  expect ring_year(tab) == 1990
}

test "a drag moves the timber with the pointer, and no further once it's let go" {
  tab = open_tab("/")
  pick(tab, "Hall ridge beam")
  wait(1s)
  tab.point_at(strip, 0.0, 140.0)
  tab.pointer_down()
  tab.point_at(strip, -500.0, 140.0)
  expect ring_year(tab) == 1930
  tab.point_at(strip, 98.0, 20.0)
  expect ring_year(tab) == 1959
  tab.pointer_up()
  tab.point_at(strip, -100.0, 140.0)
  expect ring_year(tab) == 1959
}

test "a second finger is ignored, and an interrupted drag can be taken up again" {
  tab = open_tab("/")
  tab.resize(390, 800)
  pick(tab, "Hall ridge beam")
  wait(1s)
  tab.finger_down(strip, -50.0, 140.0)
  tab.finger_move(strip, -85.0, 140.0)
  tab.finger_down(strip, -100.0, 140.0, finger: 2)
  tab.finger_move(strip, -30.0, 140.0, finger: 2)
  expect ring_year(tab) == 1940
  tab.cancel_touch()
  tab.finger_down(strip, -50.0, 140.0)
  tab.finger_move(strip, 20.0, 140.0)
  tab.finger_up()
  expect ring_year(tab) == 1950
}

test "one hint narrows the search, a second ends it, and the next timber starts without one" {
  tab = open_tab("/")
  pick(tab, "Hall ridge beam")
  slide_to(tab, 2020)
  tab.click("Hint")
  expect advice(tab) == "The bark ring is somewhere from 1950 to 1964." and ring_year(tab) == 1965
  expect number_in(tab, ".hinted", "x") == -536.0 and number_in(tab, ".hinted", "width") == 106.0
  wait(1s)
  tab.click("Show me")
  expect ring_year(tab) == 1959 and tab.count(css(".tag")) == 0
  tab.press("enter")
  wait(1s)
  tab.click("Next beam")
  expect tab.has_text(css(".bench h2"), "Loom room purlin")
  expect tab.is_visible("Hint") and tab.count(css(".hinted")) == 0
}

test "a double click on Hint doesn't give the answer away" {
  tab = open_tab("/")
  pick(tab, "Hall ridge beam")
  wait(1s)
  tab.double_click("Hint")
  expect advice(tab) == "The bark ring is somewhere from 1950 to 1964." and ring_year(tab) == 1949
}

test "a first hint brings an early timber up to its years, and not into them" {
  tab = open_tab("/")
  pick(tab, "Hall ridge beam")
  tab.click("Hint")
  expect ring_year(tab) == 1949 and tab.is_visible("Show me") and tab.is_focused(strip)
}

test "pointing at a bar picks out that ring in the beam" {
  widths = builder.build(1).timber(:hall_ridge).rings
  tab = open_tab("/")
  pick(tab, "Hall ridge beam")
  wait(2s)
  tab.point_at(strip, -212.0, 140.0)
  expect number_in(tab, ".pointed", "x") == -214.0
  radius = 88.0 * (F64(widths[31..].sum()) + F64(widths[30]) / 2.0) / F64(widths.sum())
  expect number_in(tab, ".pointed-ring", "transform").is_near(radius, 0.001)
  tab.point_at(strip, 100.0, 140.0)
  expect tab.count(css(".pointed, .pointed-ring")) == 0
}

test "the years and the landmarks stand over their own rings" {
  tab = open_tab("/")
  pick(tab, "Hall ridge beam")
  expect tab.attribute(css("#strip .year", text: "2000"), "transform") == "translate(-182 0)"
  expect tab.texts(css(".landmark")) == ["The long drought", "The dry year"]

  // That was 1976, fifty rings in from the oak's bark.
  expect tab.attribute(css(".landmark", text: "The long drought"), "transform")
    == "translate(-350 0)"
  expect tab.count(css(".chain .lean[x='-353']")) == 1
}
