// How a worn timber is shown. These use house 1001.
import test_tabs { css, wait }
import ./builder
import ./playing { advice, ring_year, number_in, open_with_dates, pick, strip }
import ./layout

with test_tabs

test "a worn timber's end, bars and heading show its bark and its sapwood" {
  set_time_limit(2m)
  (house, tab) = (builder.build(1001), open_with_dates(1001, 15))
  for (site, sapwood, bark, heading, beside_bars) in [
    (
      layout.Site.hall_ridge,
      11,
      1,
      "93 rings, 11 of sapwood, with bark.",
      "bark|1964|11 of sapwood",
    ),
    (:parlor_sill, 6, 0, "85 rings, 6 of sapwood, no bark.", "last ring|1897|6 of sapwood"),
    (:hall_girder, 0, 0, "86 rings, no sapwood, no bark.", "last ring|1800|no sapwood"),
  ] {
    pick(tab, site.label())
    expect tab.has_text(css(".bench h2"), heading)
    expect tab.texts(css(".sample text")).join("|") == beside_bars
    expect tab.count(css(".sample .bar.sapwood")) == sapwood
    expect tab.count(css(".sample .bark")) == bark and tab.count(css(".picked .bark")) == bark
    expect tab.count(css(".picked .sapwood")) == min(1, sapwood)

    widths = house.timber(site).rings
    expect tab.count(css(".picked .ring")) == widths.size
      and tab.count(css(".sample .bar")) == widths.size
    heart = 88.0 * F64(widths[sapwood..].sum()) / F64(widths.sum())
    expect number_in(tab, ".picked .heartwood", "transform").is_near(heart, 0.001)
  }
}

// The sill was really cut in 1903.
test "a timber without bark is hinted at and pinned by its last ring, and then shows its span" {
  set_time_limit(2m)
  tab = open_with_dates(1001, 3)
  pick(tab, "Parlor sill")
  expect tab.attribute(strip, "aria-label") == "Year of the last ring"
  tab.click("Hint")
  expect advice(tab) == "The last ring is somewhere from 1890 to 1904."
  playing.date(tab, "Parlor sill", 1903)
  expect advice(tab).starts_with("That's no better than chance")
  wait(1s)
  tab.click("Show me")
  expect ring_year(tab) == 1897
  tab.press("enter")
  expect advice(tab)
    == "Its last ring is 1897, so it was cut from 1900 to 1932. It takes all three timbers to judge the parlor."
  expect tab.texts(css(".chip[aria-current] span")) == ["1900–1932"]
  expect tab.is_visible("Parlor sill, cut from 1900 to 1932, dated")
  tab.click("Whole house")
  wait(2s)
  expect tab.texts(css("[aria-label='Parlor sill'] .tag")) == ["1900 to 1932"]
  expect tab.count(css("[data-tip='Parlor sill, rings left from 1813 to 1897']")) == 1
  expect not tab.screen().contains("1903")
}
