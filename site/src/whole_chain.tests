import test_tabs { BrowserTab, css, open_tab }
import ./playing { answers, date }

with test_tabs

fn percent(tab: BrowserTab, target: Str, attribute: Str) -> F64 {
  text = tab.attribute(target, attribute) else panic("there's no {attribute}")
  text.strip_suffix("%")?.to_float() else panic("it isn't a percentage")
}

test "each dated timber is drawn under the years that it grew" {
  tab = open_tab("/")
  expect tab.count(css(".link")) == 1 and tab.count(css(".whole-chain .bar")) == 136
  for (label, year) in answers[..4] { date(tab, label, year) }
  tab.click("Whole house")

  // The chain now has the 235 years from 1792, and the ridge beam has the 89 from 1871.
  expect tab.count(css(".whole-chain .bar")) == 235
  ridge = css("[data-tip='Hall ridge beam, 1871 to 1959'] .link")
  expect percent(tab, ridge, "x").is_near(3.0 + 87.0 * 79.0 / 235.0, 0.001)
  expect percent(tab, ridge, "width").is_near(87.0 * 89.0 / 235.0, 0.001)
  expect tab.count(css(".link")) == 5 and tab.texts(css(".cut")) == ["2026", "1959", "1926", "1896"]
}
