import test_tabs { css, open_tab }
import ./builder
import ./playing { date, number_in, true_dates }

with test_tabs

test "each dated timber is drawn under the years that it grew" {
  tab = open_tab("/")
  expect tab.count(css(".link")) == 1 and tab.count(css(".whole-chain .bar")) == 136
  for (label, year) in true_dates[..4] { date(tab, label, year) }
  tab.click("Whole house")

  // The chain now has the 235 years from 1792, and the ridge beam has the 89 from 1871.
  expect tab.count(css(".whole-chain .bar")) == 235
  ridge = "[data-tip='Hall ridge beam, 1871 to 1959'] .link"
  expect number_in(tab, ridge, "x").is_near(3.0 + 87.0 * 79.0 / 235.0, 0.001)
  expect number_in(tab, ridge, "width").is_near(87.0 * 89.0 / 235.0, 0.001)
  expect tab.count(css(".link")) == 5 and tab.texts(css(".cut")) == ["2026", "1959", "1926", "1896"]

  // The oak has the last 136 years, and each label on the axis is over the middle of its own.
  expect number_in(tab, ".tone-oak .link", "x").is_near(3.0 + 87.0 * 99.0 / 235.0, 0.001)
  expect number_in(tab, ".tone-oak .link", "width").is_near(87.0 * 136.0 / 235.0, 0.001)
  expect tab.texts(css(".axis")) == ["1800", "1850", "1900", "1950", "2000"]
  expect number_in(tab, ":nth-child(3 of .axis)", "x").is_near(3.0 + 87.0 * 108.5 / 235.0, 0.001)
}

test "the bars run from the oldest ring on the left to the present on the right" {
  oak = builder.build(1).oak
  tab = open_tab("/")
  for ago in [0, 50, 135] {
    bar = ".whole-chain :nth-child({ago + 1} of .bar)"
    expect number_in(tab, bar, "x").is_near(3.0 + 87.0 * F64(135 - ago) / 136.0, 0.001)
    expect number_in(tab, bar, "height").is_near(F64(oak[ago]) * 0.3, 0.001)
  }
}

test "a link has its own timber's color, and not its room's" {
  tab = playing.open_with_dates(1, 15)
  for (tip, tone) in [
    ("Hall ridge beam, 1871 to 1959", "repair"),
    ("Hall girder, 1714 to 1803", "as_told"),
    ("Kitchen joist, 1621 to 1705", "reused"),
  ] {
    expect tab.count(css(".tone-{tone}[data-tip='{tip}']")) == 1
  }
}
