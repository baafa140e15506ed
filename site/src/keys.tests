// The bench's keys, after each of its buttons. The first timber starts at 1945, and is from 1959.
import test_tabs { BrowserTab, css, open_tab, wait }
import ./playing { advice, bark_year }

with test_tabs

fn at_first_beam() -> BrowserTab {
  tab = open_tab("/")
  tab.click("Find a beam")
  wait(2s)
  tab
}

// Tab goes backward, since the buttons come before the rings.
fn tab_to(tab: BrowserTab, button: Str) {
  for _ in 0..5 {
    tab.press("shift+tab")
    if tab.is_focused(button) { return }
  }

  panic("Tab didn't reach {button}")
}

fn is_refused_at(tab: BrowserTab, year: Int) -> Bool {
  bark_year(tab) == year
    and advice(tab) == "That's no better than chance, so it isn't {year}. Keep sliding."
}

test "after a click on Hint, the arrows slide and Enter tries the pin" {
  tab = at_first_beam()
  tab.click("Hint")
  expect bark_year(tab) == 1949
  for _ in 0..5 { tab.press("right") }
  expect bark_year(tab) == 1954
  tab.press("enter")
  expect is_refused_at(tab, 1954) and tab.is_enabled("Show me")
  for _ in 0..5 { tab.press("right") }
  tab.press("enter")
  expect tab.texts(css(".progress")) == ["House 1: 1 of 15 timbers dated"]
    and bark_year(tab) == 1959
}

test "the keys go on after a refused pin or a step, and a button that Tab reaches takes Enter" {
  tab = at_first_beam()
  tab.click("Pin it here")
  expect is_refused_at(tab, 1945)
  tab.press("right")
  expect bark_year(tab) == 1946
  tab.click("A year later")
  expect bark_year(tab) == 1947
  for key in ["shift+right", "enter"] { tab.press(key) }
  expect is_refused_at(tab, 1957)
  tab_to(tab, "A year later")
  for _ in 0..2 { tab.press("enter") }
  expect bark_year(tab) == 1959 and advice(tab) == "That's a match. Pin it!"
}

test "Enter held down on Hint gives the hint alone" {
  tab = at_first_beam()
  tab_to(tab, "Hint")
  tab.key_down("enter")
  for _ in 0..3 {
    wait(400ms)
    tab.key_repeat("enter")
  }

  tab.key_up("enter")
  expect bark_year(tab) == 1949 and advice(tab) == "The bark ring is somewhere from 1950 to 1964."
}
