// Judging a worn room. In house 1001 the family says 1793, and the loom room went up in 1919.
import test_tabs { BrowserTab, css, open_tab, wait }
import ./playing {
  advice, date, open_with_dates, open_with_save, press, save_key, save_with_answers,
}

with test_tabs

const answer_buttons = css("#answers button")
const colored = css(".floor:not(.tone-undated)")

fn lines(tab: BrowserTab) -> List<Text> { tab.texts(css("#time-scale p")) }

fn expect_nothing_given_away(tab: BrowserTab) {
  expect tab.count(css(".plan .year")) == 0 and not tab.screen().contains("1919")
  expect tab.count(css("[class*=tone-]:not(.key li, .tone-undated, .tone-unexplained, .tone-oak)"))
    == 0
}

test "a room's third pin asks about it, and only the right answer colors it or is saved" {
  set_time_limit(2m)
  tab = open_with_dates(1001, 2)
  date(tab, "Loom room wall plate", 1918)
  expect tab.count(answer_buttons) == 0 and tab.count(css("button.verdict")) == 0
  wait(1s)
  date(tab, "Loom room joist", 1889)
  expect tab.texts(answer_buttons) == ["Older", "Later", "As told", "Can't tell", "Not now"]
  expect lines(tab) == ["Purlin 1918", "Joist 1894 to 1926, empty mortise", "Wall plate 1918"]
  expect tab.is_visible("Family: 1793")
  saved = tab.stored(:local, save_key)
  for wrong in ["Older", "As told", "Can't tell"] {
    press(tab, wrong)
    expect advice(tab).starts_with("No. “{wrong}” would mean")
      and tab.stored(:local, save_key) == saved
    expect_nothing_given_away(tab)
  }

  press(tab, "Later")
  expect advice(tab)
    == "Right. The joist was reused, so the other two share a later winter, which dates the loom room to 1919, after the family's 1793."
  expect lines(tab) == [
    "Purlin: Original 1918",
    "Joist: Reused wood 1894 to 1926, empty mortise",
    "Wall plate: Original 1918",
    "Loom room: Later 1919",
  ]
  expect tab.count(colored) == 1 and tab.is_focused("Next beam")
  tab.reload()
  expect tab.count(css(".floor.tone-added")) == 1 and tab.texts(css(".plan .year")) == ["1919"]
}

test "a question can be put off, and found again in the list or from one of its timbers" {
  set_time_limit(2m)
  tab = open_with_dates(1001, 5)
  press(tab, "Loom room: judge it")
  press(tab, "Older")
  press(tab, "Not now")
  expect tab.count(answer_buttons) == 0 and tab.is_focused("Next beam")
  playing.pick(tab, "Loom room joist")
  expect advice(tab).ends_with("All three are pinned, so you can judge the loom room.")
  expect_nothing_given_away(tab)
  press(tab, "Judge the loom room")
  expect advice(tab).starts_with("The family says 1793")
}

test "a second or a held press of the pin gives no answer" {
  set_time_limit(2m)
  tab = open_with_dates(1001, 4)
  playing.pick(tab, "Loom room joist")
  playing.slide_to(tab, 1889)
  if each(true, false) {
    tab.double_click("Pin it here")
  } else {
    playing.hold(tab, "enter")
    tab.press("enter")
  }

  expect advice(tab).starts_with("The family says 1793")
}

test "the ending waits for the fifth answer" {
  set_time_limit(2m)
  tab = open_with_save(save_with_answers(1001, 4))
  expect advice(tab) == "You have 1 room left to judge."
  expect not tab.screen().contains("right about") and not tab.is_visible("Watch it grow")
  tab.click(css(".bench .primary"))
  expect tab.is_visible("How old is the loom room?")
  for button in ["Later", "See the verdict"] { press(tab, button) }
  expect tab.is_visible("The Kettlewells are right about 1 room of 5")
    and tab.is_visible("Watch it grow")
}

test "after Start over and the same pins, every room asks again" {
  set_time_limit(4m)
  tab = open_with_save(save_with_answers(1001, 5))
  tab.set_reduced_motion(true)
  for button in ["Start over", "Forget the dates"] { tab.click(button) }
  var questions = 0
  for _ in 0..15 {
    playing.wait_out_double_press()
    playing.date_by_hints(tab)
    if tab.count(answer_buttons) == 0 { continue }
    questions += 1
    press(tab, "Not now")
  }

  expect questions == 5 and tab.count(colored) == 0
  expect advice(tab) == "You have 5 rooms left to judge."
}

test "the spans, the years and the family's year are on one scale" {
  tab = open_with_save(save_with_answers(1001, 5))
  tab.click("Parlor: 1852 to 1855, later")

  // It has the 156 years from 1785 to 1940.
  for (nth, first, last) in [(1, 1900, 1932), (2, 1822, 1854), (3, 1851, 1870), (4, 1852, 1855)] {
    bar = tab.bounding_box(css(":nth-child({nth} of .line) .span"))
    expect bar.x.is_near(pixel_of(tab, F64(first)), 0.5)
    expect (bar.x + bar.width).is_near(pixel_of(tab, F64(last + 1)), 0.5)
  }

  expect tab.texts(css(".tick")) == ["1800", "1850", "1900"]
  expect tab.bounding_box(css(".tick", text: "1850")).x.is_near(pixel_of(tab, 1850.5), 1.5)
  expect tab.bounding_box(css(".legend")).x.is_near(pixel_of(tab, 1793.5), 1.5)
}

fn pixel_of(tab: BrowserTab, year: F64) -> F64 {
  axis = tab.bounding_box(css("#time-scale .axis"))
  axis.x + axis.width * (year - 1785.0) / 156.0
}

test "the reason given suits the timbers' roles and the answer" {
  set_time_limit(2m)
  (number, finding, reason) = each(
    (
      1003,
      "Hall: 1743, 36 years earlier",
      "The ridge beam only fits as a repair, so the other two share an earlier winter, which dates the hall to 1743, before the family's 1779.",
    ),
    (
      1001,
      "Kitchen: 1793, as told",
      "The purlin was reused, so the other two share a later winter, which dates the kitchen to 1793, as the family says.",
    ),
    (
      1001,
      "Dairy: 1827, 34 years later",
      "The sill may be a repair, but at least two share a winter, which dates the dairy to 1827, after the family's 1793.",
    ),
  )
  tab = open_with_save(save_with_answers(number, 5))
  tab.click(finding)
  expect advice(tab) == "Right. {reason}"
}

test "another tab can answer the open question, or start over under it" {
  set_time_limit(2m)
  (first, second) = (open_with_dates(1001, 15), open_tab("/"))
  first.click("Loom room: judge it")
  second.click("Loom room: judge it")
  press(second, "Older")
  press(first, "Later")
  expect advice(second).starts_with("Right.") and second.count(colored) == 1
  for button in ["Start over", "Forget the dates"] { first.click(button) }
  expect lines(second).is_empty() and second.is_visible("Find a beam")
}

test "a house with its bark asks nothing" {
  tab = open_with_dates(1, 4)
  date(tab, "Dairy joist", 1896)
  expect tab.count(css("#answers, button.verdict")) == 0 and tab.is_focused("Next beam")
}

test "a room whose timbers rule out the family's year says so, once she has answered" {
  set_time_limit(2m)
  tab = open_with_save(save_with_answers(1036, 3))
  press(tab, "Parlor: judge it")
  expect lines(tab) == ["Sill 1749 to 1789", "Ridge beam 1780 to 1789", "Purlin 1768 to 1789"]
  for wrong in ["Older", "Later", "As told"] {
    press(tab, wrong)
    expect advice(tab).starts_with("No. “{wrong}” would mean")
    expect not tab.screen().contains("doesn't fit") and not tab.screen().contains("1781")
  }

  press(tab, "Can't tell")
  expect lines(tab).last() == "Parlor: Can't tell 1769 to 1790"
  expect advice(tab)
    == "Right. The ridge beam may be a repair, but at least two share a winter, which dates the parlor to 1769–1790. The family's 1773 doesn't fit: only 1769 to 1770 and 1781 to 1790 do."
  expect tab.count(css(".floor.tone-cant_tell")) == 1
  for button in ["Judge the loom room", "Later", "See the verdict"] { press(tab, button) }
  expect tab.is_visible("The Fairbrothers are right about 1 room of 5")
  expect advice(tab)
    == "The hall did go up in 1773. The dairy, kitchen and loom room came later. The parlor didn't go up in 1773, but could be older or later."
}

const unknown_and_right = `{"room":"dairy","verdict":"unknown"},{"room":"hall","verdict":"added"}`

// The saved text for house 1001, with all of its true dates and these answers.
fn save_with(answers: Str) -> Text {
  dates = playing.save_of([1001], 15).strip_suffix("}") else panic("the save isn't an object")
  dates + `,"answers":[[1001,[` + answers + "]]]}"
}

fn open_with_an_unknown_answer() -> BrowserTab {
  tab = open_with_save(save_with(unknown_and_right))
  tab.resize(1366, 768)
  tab
}

test "a saved answer of unknown leaves its room to be judged, and stays in the save" {
  set_time_limit(2m)
  tab = open_with_an_unknown_answer()
  expect tab.count(css(".notice p")) == 0 and tab.is_visible("Every timber is pinned")
  expect advice(tab) == "You have 4 rooms left to judge."
  expect tab.texts(css(".verdict"))
    == ["Judge it", "Judge it", "1821, 28 years later", "Judge it", "Judge it"]
  for button in ["Dairy: judge it", "Later"] { press(tab, button) }
  expect tab.stored_keys(:local) == [save_key]
  expect tab.stored(:local, save_key)
    == save_with(unknown_and_right + `,{"room":"dairy","verdict":"added"}`)
}

test "a wrong answer is told what it would mean" {
  set_time_limit(2m)
  tab = open_with_an_unknown_answer()
  for (room, wrong, meaning) in [
    ("Dairy", "Older", "every summer that fits is before 1793"),
    ("Dairy", "As told", "1793 is the only summer that fits"),
    ("Dairy", "Can't tell", "the room's span has 1793 and other years too"),
    ("Kitchen", "Later", "every summer that fits is after 1793"),
  ] {
    press(tab, "{room}: judge it")
    press(tab, wrong)
    expect advice(tab) == "No. “{wrong}” would mean that {meaning}. Try again."
  }
}

test "a reason names each timber that may be a repair, and those stay Dated" {
  set_time_limit(2m)
  (number, room, reason, roles) = each(
    (
      1036,
      "Dairy",
      "The purlin or sill or joist may be a repair, but at least two share a winter, which dates the dairy to 1894–1988, after the family's 1773.",
      "Purlin: Dated, Sill: Dated, Joist: Dated",
    ),
    (
      1962,
      "Loom room",
      "The purlin or joist may be a repair, but at least two share a winter, which dates the loom room to 1897–1914, after the family's 1779.",
      "Purlin: Dated, Joist: Dated, Wall plate: Original",
    ),
  )
  tab = open_with_dates(number, 15)
  tab.resize(1366, 768)
  press(tab, "{room}: judge it")
  press(tab, "Later")
  expect advice(tab) == "Right. {reason}"
  expect tab.texts(css("#time-scale .name")).join(", ") == "{roles}, {room}: Later"
}
