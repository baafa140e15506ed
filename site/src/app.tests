import test_tabs { css, open_tab }

with test_tabs

test "the page opens on a house of five rooms" {
  tab = open_tab("/")
  expect tab.texts(css("h1")) == ["Rings in the Rafters"]
  expect tab.count(css(".wing")) == 5
}

test "the guide opens and closes" {
  tab = open_tab("/")
  tab.click("How it works")
  expect tab.is_visible("How to date a house")
  tab.click("Back to the house")
  expect not tab.is_visible("How to date a house")
}
