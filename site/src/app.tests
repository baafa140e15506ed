import test_tabs { css, open_tab }

with test_tabs

test "the page opens on a house of five rooms" {
  tab = open_tab("/")
  expect tab.texts(css("h1")) == ["Rings in the Rafters"]
  expect tab.count(css(".wing")) == 5
}
