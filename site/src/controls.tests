// The bench's keys, and where its focus goes. The first timber starts at 1945, and is from 1959.
import test_tabs { BrowserTab, css, open_tab, wait }
import ./builder
import ./playing { Press, advice, ring_year, hold, number_in, pick, press, strip }

with test_tabs

fn at_first_beam() -> BrowserTab {
  tab = open_tab("/")
  tab.click("Find a beam")
  wait(2s)
  tab
}

// Tab goes backward, since the buttons come before the rings.
fn tab_to(tab: BrowserTab, button: Str) {
  for _ in 0..5 {
    tab.press("shift+tab")
    if tab.is_focused(button) { return }
  }

  panic("Tab didn't reach {button}")
}

fn is_refused_at(tab: BrowserTab, year: Int) -> Bool {
  ring_year(tab) == year
    and advice(tab) == "That's no better than chance, so it isn't {year}. Keep sliding."
}

test "each key slides by its own step, and the slider says where it is and how far it goes" {
  tab = open_tab("/")
  pick(tab, "Hall ridge beam")
  for (key, year) in [("pageup", 1955), ("up", 1956), ("pagedown", 1946), ("down", 1945)] {
    tab.press_in(strip, key)
    expect ring_year(tab) == year and tab.attribute(strip, "aria-valuenow") == "{year}"
  }

  expect tab.attribute(strip, "aria-valuemin") == "1930"
  expect tab.attribute(strip, "aria-valuemax") == "2026"
}

test "a timber stops at the present, and where only forty rings overlap" {
  tab = open_tab("/")
  pick(tab, "Hall ridge beam")
  tab.press("end")
  tab.press("right")
  expect ring_year(tab) == 2026
  tab.press("home")
  tab.press("left")
  expect ring_year(tab) == 1930 and tab.has_text(css(".gauge"), " of 40 rings")
}

test "a key does nothing with Ctrl, Alt or Meta, and the rest work from a button, which keeps the focus" {
  tab = playing.open_at(1366, 768)
  tab.click("Find a beam")
  expect tab.is_focused(strip)
  for modifier in ["ctrl", "alt", "meta"] {
    for key in ["right", "enter"] { tab.press("{modifier}+{key}") }
    expect ring_year(tab) == 1945
    expect advice(tab).starts_with("Drag it until it mirrors the chain above.")
  }

  tab_to(tab, "A year later")
  for (key, year) in [("pageup", 1955), ("home", 1930), ("end", 2026), (",", 2026)] {
    tab.press(key)
    expect ring_year(tab) == year and tab.is_focused("A year later")
  }

  widths = builder.build(1).timber(:hall_ridge).rings
  outermost = 88.0 * (1.0 - F64(widths[0]) / 2.0 / F64(widths.sum()))
  expect number_in(tab, ".pointed", "x") == -4.0
  expect number_in(tab, ".pointed-ring", "transform").is_near(outermost, 0.001)
}

test "the comma and the period pick out a ring, and stop at the pith and the bark" {
  set_time_limit(2m)
  tab = open_tab("/")
  pick(tab, "Hall ridge beam")
  for key in [",", ",", ",", "."] { tab.press(key) }
  expect tab.count(css(".pointed, .pointed-ring")) == 2
  expect number_in(tab, ".pointed", "x") == -11.0 and ring_year(tab) == 1945
  for _ in 0..3 { tab.press(".") }
  expect tab.count(css(".pointed, .pointed-ring")) == 0

  // The timber has 89 rings.
  for _ in 0..91 { tab.press(",") }
  expect number_in(tab, ".pointed", "x") == -620.0
}

test "Tab and the keys pick out the ring that a pointer does, however far along the timber is" {
  tab = playing.open_with_dates(1, 1)
  pick(tab, each("Hall ridge beam", "Loom room purlin", "Kitchen joist"))
  wait(2s)
  tab.point_at(strip, -70.0, 140.0)
  pointed = number_in(tab, ".pointed-ring", "transform")
  tab.hover(css("h1"))
  tab.focus(css(".bench header button:last-child"))
  tab.press("tab")
  expect tab.is_focused(strip)
  for _ in 0..=10 { tab.press(",") }
  expect number_in(tab, ".pointed-ring", "transform") == pointed
}

test "holding Enter on a beam picks it, and doesn't go on to pin it" {
  tab = open_tab("/")
  tab.focus("Hall ridge beam")
  hold(tab, "enter")
  expect advice(tab).starts_with("Drag it")
}

test "after a click on Hint, the arrows slide and Enter tries the pin" {
  tab = at_first_beam()
  tab.click("Hint")
  expect ring_year(tab) == 1949
  for _ in 0..5 { tab.press("right") }
  expect ring_year(tab) == 1954
  tab.press("enter")
  expect is_refused_at(tab, 1954) and tab.is_enabled("Show me")
  for _ in 0..5 { tab.press("right") }
  tab.press("enter")
  expect tab.texts(css(".progress")) == ["House 1: 1 of 15 timbers dated"]
    and ring_year(tab) == 1959
}

test "the keys go on after a refused pin or a step, and a button that Tab reaches takes Enter" {
  tab = at_first_beam()
  tab.click("Pin it here")
  expect is_refused_at(tab, 1945)
  tab.press("right")
  expect ring_year(tab) == 1946
  tab.click("A year later")
  expect ring_year(tab) == 1947
  for key in ["shift+right", "enter"] { tab.press(key) }
  expect is_refused_at(tab, 1957)
  tab_to(tab, "A year later")
  for _ in 0..2 { tab.press("enter") }
  expect ring_year(tab) == 1959 and advice(tab) == "That's a match. Pin it!"
}

test "Enter held down on Hint gives the hint alone" {
  tab = at_first_beam()
  tab_to(tab, "Hint")
  hold(tab, "enter", repeats: 3, pause: 400ms)
  expect ring_year(tab) == 1949 and advice(tab) == "The bark ring is somewhere from 1950 to 1964."
}

// What the bench shows after each step of dating the first timber and going on to the second.
fn bench_after_each(how: Press) -> List<Text> {
  tab = open_tab("/", browser: how.name)
  ["Find a beam", "Hint", "Show me", "Pin it here", "Next beam", "Pin it here"].map(button => {
    press(tab, button, how)
    tab.texts(css(".bench header, .ring-year")).join(" ")
  })
}

test "a double or a held press takes one step at the bench, as a click does" {
  set_time_limit(2m)
  expect bench_after_each(each(Press.double_click, Press.enter, Press.held_enter))
    == bench_after_each(:click)
}

// The keys go to whatever has the focus.
fn expect_arrows_reach(tab: BrowserTab, goal: Int) {
  var year = ring_year(tab)
  while year != goal {
    (arrow, sign) = if goal > year { ("right", 1) } else { ("left", -1) }
    (shift, step) = if (goal - year).abs() >= 10 { ("shift+", 10) } else { ("", 1) }
    tab.press("{shift}{arrow}")
    year += sign * step
    expect ring_year(tab) == year
  }
}

test "after any button that leaves a timber undated, the arrows slide it, and after a pointer Enter tries the pin" {
  set_time_limit(4m)

  // The second half of a double click lands on other buttons in a narrow window.
  (how, width) = each(
    (Press.click, 1280),
    (Press.double_click, 1280),
    (Press.double_click, 360),
    (Press.tap, 360),
    (Press.enter, 1280),
    (Press.space, 1280),
  )
  tab = playing.open_at(width, 640)
  tab.set_reduced_motion(true)
  for button in [
    "Find a beam", "A year earlier", "A year later", "Pin it here", "Hint", "Show me",
    "Take it back", "Next beam",
  ] {
    if button == "Take it back" or button == "Next beam" {
      expect_arrows_reach(tab, 1959)
      press(tab, "Pin it here", how)
    }

    press(tab, button, how)
    if how is :click | :double_click | :tap and button != "Show me" {
      year = ring_year(tab)
      tab.press("enter")
      expect is_refused_at(tab, year)
    }

    // It goes past the true year, since the hint's button is disabled there.
    true_year = if button == "Next beam" { 1926 } else { 1959 }
    for goal in [true_year + 1, true_year - 3] { expect_arrows_reach(tab, goal) }
  }
}

test "the keys go on if the hint is disabled under the focus, or is clicked while it's disabled" {
  tab = at_first_beam()
  tab_to(tab, "Hint")
  for goal in [1960, 1959] { expect_arrows_reach(tab, goal) }
  (hint, controls) = (tab.bounding_box("Hint"), tab.bounding_box(css(".controls")))
  tab.point_at(css(".controls"), hint.x - controls.x + 20.0, hint.y - controls.y + 10.0)
  tab.pointer_down()
  tab.pointer_up()
  for goal in [1958, 1959] { expect_arrows_reach(tab, goal) }
  tab.press("enter")
  expect advice(tab).starts_with("It grew from")
}

test "a button that Tab reaches still takes Enter after an arrow" {
  set_time_limit(2m)
  tab = at_first_beam()
  for (button, year, words) in [
    ("A year earlier", 1945, "Drag it"),
    ("A year later", 1947, "Drag it"),
    ("Pin it here", 1948, "That's no better than chance"),
    ("Hint", 1949, "The bark ring is somewhere"),
  ] {
    tab.focus(strip)
    tab_to(tab, button)
    for key in ["right", "enter"] { tab.press(key) }
    expect ring_year(tab) == year and advice(tab).starts_with(words)
  }
}

test "a second Enter on Hint shows the answer, but once she has slid the timber it tries the pin" {
  tab = at_first_beam()
  tab_to(tab, "Hint")
  tab.press("enter")
  if each(true, false) {
    tab.press("enter")
    expect ring_year(tab) == 1959
  } else {
    for key in ["right", "enter"] { tab.press(key) }
    expect is_refused_at(tab, 1950)
  }
}

test "a click on a step doesn't scroll the button from under her, though the rings are out of view" {
  set_time_limit(2m)
  (width, height) = each((640, 360), (360, 640), (360, 480))
  tab = playing.open_at(width, height)
  tab.set_reduced_motion(true)
  tab.click("Find a beam")
  tab.scroll_by(css(".bench h2"), 0.0, -2000.0)
  wait(1s)
  before = tab.bounding_box("A year later")
  tab.click("A year later")
  wait(1s)
  expect tab.bounding_box("A year later") == before
  expect_arrows_reach(tab, 1947)
}
