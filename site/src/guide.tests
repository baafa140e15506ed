import test_tabs { BrowserTab, css, open_tab, wait }
import ./playing

with test_tabs

test "the guide opens and closes" {
  tab = open_tab("/")
  tab.click("How it works")
  expect tab.is_visible("How to date a house")
  tab.click("Back to the house")
  expect not tab.is_visible("How to date a house")
}

test "the guide gives the figures that are proved" {
  tab = open_tab("/")
  tab.click("How it works")
  steps = tab.texts(css("dialog li"))
  expect steps[1].ends_with(
    "at least 85% of the rings agree, and at any other no more than 60% do."
  )
  expect steps[2].ends_with("once the chain overlaps it by 40 years.")
}

test "the guide mentions Take it back" {
  tab = open_tab("/?house={each(1, 1001)}")
  tab.click("How it works")
  expect tab.has_text(css("dialog"), "pick it and press Take it back, which")
}

test "a worn house's guide explains its rules, and opens at its top on a phone" {
  tab = playing.open_at(360, 640)
  tab.click("How it works")
  expect not tab.has_text(css("dialog ol"), "sapwood")
  tab.visit("/?house=1001")
  tab.click("How it works")
  for rule in ["9 to 41 rings", "after 2025", "at least 20 years", "empty mortise", "Can't tell:"] {
    expect tab.has_text(css("dialog ol"), rule)
  }

  wait(1s)
  expect tab.bounding_box(css("dialog h2")).y > 0.0
}

fn is_title_in_view(tab: BrowserTab, height: Int) -> Bool {
  (title, box) = (tab.bounding_box(css("dialog[open] h2")), tab.bounding_box(css("dialog[open]")))
  title.y >= max(0.0, box.y) and title.y + title.height <= min(F64(height), box.y + box.height)
}

fn open_guide(tab: BrowserTab) {
  playing.press(tab, "How it works")
  wait(1s)
}

test "the guide opens at its title each time, and keys alone can close it" {
  set_time_limit(2m)
  (width, height) = each((360, 640), (640, 360), (1366, 600))
  tab = playing.open_at(width, height)
  tab.set_frame_rate(10)
  for number in [1, 1001] {
    tab.visit("/?house={number}")
    open_guide(tab)
    expect tab.is_visible("How to date a house") and is_title_in_view(tab, height)
    tab.scroll_by(css("dialog[open] ol"), 0.0, 5000.0)
    wait(500ms)
    expect not is_title_in_view(tab, height)
    tab.press("escape")
    expect not tab.is_visible("How to date a house")
    open_guide(tab)
    expect is_title_in_view(tab, height)
    tab.press("tab")
    expect tab.is_focused("Back to the house")
    tab.press("enter")
    expect not tab.is_visible("How to date a house")
  }
}

test "every dialog opens at its title, in either kind of house and in any window" {
  set_time_limit(4m)
  tab = playing.open_with_dates(each(1, 1001), 1)
  tab.set_reduced_motion(true)
  tab.set_frame_rate(10)
  for width in [360, 640, 1366] {
    for height in [240, 360, 640, 960] {
      tab.resize(width, height)
      for opener in ["How it works", "Start over"] {
        tab.press_in(opener, "enter")
        wait(300ms)
        expect is_title_in_view(tab, height)
        tab.press("escape")
      }
    }
  }
}
