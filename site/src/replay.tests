import test_tabs { BrowserTab, css, wait }
import ./playing { advice, open_with_dates }

with test_tabs

fn caption(tab: BrowserTab) -> List<Text> { tab.texts(css(".caption > *")) }

// How many rooms are standing, and how many timbers are in place.
fn standing(tab: BrowserTab) -> (Int, Int) {
  (5 - tab.count(css(".unbuilt")), tab.count(css(".fitting:not(.absent) .dated")))
}

test "there's no verdict until the last timber is dated" {
  tab = open_with_dates(1, 14)
  expect tab.is_visible("Next beam") and not tab.is_visible("Watch it grow")
}

test "the verdict names each room" {
  tab = open_with_dates(1, 15)
  expect tab.texts(css(".bench h2")) == ["The Ashdowns are right about 2 rooms of 5"]
  expect advice(tab)
    == "The hall and parlor did go up in 1804. The kitchen already stood. The dairy and loom room came later."
}

test "a verdict leaves out older rooms if there are none" {
  tab = open_with_dates(7, 15)
  expect tab.has_text(css(".bench h2"), "right about 1 room of 5")
  expect advice(tab).ends_with(". The dairy, kitchen, hall and loom room came later.")
  expect not advice(tab).contains("already")
}

test "each room and timber appears in the year that it went up, and no sooner" {
  tab = open_with_dates(1, 15)
  for (year, rooms, timbers) in [
    (1766, 0, 0), (1767, 1, 3), (1803, 1, 3), (1804, 3, 8), (1845, 4, 10), (1897, 5, 13),
    (1926, 5, 13), (1927, 5, 14), (1959, 5, 14), (1960, 5, 15),
  ] {
    tab.type("Year shown", "{year}")
    expect standing(tab) == (rooms, timbers)
    expect (tab.count(css(".plan .floor")), tab.count(css(".plan .timber"))) == (rooms, timbers)
  }
}

test "the plan grows with the picture" {
  tab = open_with_dates(3, 15)
  tab.type("Year shown", "1760")
  expect tab.texts(css(".plan text")) == ["Parlor", "1753"]
  expect tab.count(css(".plan .floor")) == 1 and tab.count(css(".plan .walls")) == 1
  expect tab.count(css(".plan .timber")) == 3 and tab.count(css("[data-site^=parlor]")) == 3
  expect tab.count(css(".plan .door")) == 0
  tab.type("Year shown", "2026")
  expect tab.count(css(".plan .walls")) == 5 and tab.count(css(".plan .door")) == 1
}

test "it's the kitchen and its own three timbers that stand first" {
  tab = open_with_dates(1, 15)
  tab.type("Year shown", "1767")
  expect tab.count(css(":nth-child(2 of .wing):not(.unbuilt)")) == 1
  expect tab.count(css(".fitting:not(.absent) [aria-label^='Kitchen']")) == 3
  expect caption(tab) == ["1767", "The kitchen goes up."]
}

test "the caption tells both of two things that happened in one year" {
  tab = open_with_dates(142, 15)
  tab.type("Year shown", "1842")
  expect caption(tab) == ["1842", "The loom room goes up. The parlor ridge beam is replaced."]
}

test "the caption tells the last thing that had happened" {
  tab = open_with_dates(1, 15)
  tab.type("Year shown", "1700")
  expect caption(tab) == ["1700", "The oldest timbers are still young trees."]
  tab.type("Year shown", "1804")
  expect caption(tab)
    == ["1804", "The hall and parlor go up, in the summer that the family remembers."]
  tab.type("Year shown", "1950")
  expect caption(tab) == ["1950", "1927: The loom room purlin is replaced."]
}

test "the replay can be paused and taken up again, and it ends in the present" {
  tab = open_with_dates(1, 15)
  tab.click("Watch it grow")
  wait(1s)
  expect caption(tab)
    == ["1705", "A tree is cut for some other building. One day it will be the kitchen joist."]
  tab.click("Pause")
  wait(5s)
  expect tab.value("Year shown") == "1705"
  tab.click("Watch it grow")
  wait(30s)
  expect caption(tab).is_empty() and standing(tab) == (5, 15) and tab.is_visible("Watch it grow")
}

test "picking a timber during the replay brings the house back to the present" {
  tab = open_with_dates(1, 15)
  tab.click("Watch it grow")
  wait(1s)
  tab.click("Hall ridge beam, cut in 1959, repair")
  expect standing(tab) == (5, 15)
  tab.click("Whole house")
  wait(3s)
  expect tab.value("Year shown") == "2026"
}

// Its kitchen's span is 1776 to 1788, and its hall went up in 1751.
test "a worn house's ending names what can't be told, and shows it by its last year" {
  set_time_limit(2m)
  tab = playing.open_with_save(playing.save_with_answers(1007, 5))
  expect advice(tab).ends_with("The kitchen can't be told either way.")
  expect tab.count(css(".floor.tone-cant_tell")) == 1
    and tab.texts(css(".key .tone-cant_tell")) == ["Can't tell"]
  tab.type("Year shown", "1750")
  expect caption(tab) == ["1750", "No room is known to be standing yet."]
  tab.type("Year shown", "1787")
  expect caption(tab) == [
    "1787",
    "A tree is cut for some other building by 1760. One day it will be the kitchen purlin.",
  ]
  expect standing(tab) == (1, 2) and tab.texts(css(".plan text")) == ["Hall", "1751"]
  tab.type("Year shown", "1788")
  expect caption(tab)
    == ["1788", "The kitchen goes up by 1788, with its purlin, ridge beam and joist."]
  expect standing(tab) == (2, 5)
  expect tab.texts(css(".plan text")) == ["Kitchen", "1776 to 1788", "Hall", "1751"]
}

test "a timber that could have gone in as late as the present has its caption too" {
  set_time_limit(2m)
  tab = playing.open_with_save(playing.save_with_answers(1006, 5))
  last_words: List<Text> = ["2026", "The loom room wall plate goes in by 2026."]
  expect caption(tab).is_empty()
  for year in ["2025", "2026"] { tab.type("Year shown", year) }
  expect caption(tab) == last_words
  tab.type("Year shown", "2025")
  expect standing(tab) == (5, 14)
  tab.click("Watch it grow")
  wait(1s)
  expect caption(tab) == last_words and standing(tab) == (5, 15)
  wait(2s)
  expect caption(tab).is_empty() and tab.is_visible("Watch it grow")
}
