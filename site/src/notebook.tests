import test_tabs { BrowserTab, css, open_tab, wait }
import ./playing { advice, answers, date, number_in }

with test_tabs

fn tones(tab: BrowserTab, selector: Str) -> List<Text> {
  List.filled_by(tab.count(css(selector)), at => {
    classes = tab.attribute(css(":nth-child({at + 1} of {selector})"), "class") else ""
    classes.words().list().filter_map(name => name.strip_prefix("tone-")).join("")
  })
}

fn play(tab: BrowserTab, from: Size, to: Size) {
  for (label, year) in answers[from..to] { date(tab, label, year) }
}

test "the plan starts blank" {
  tab = open_tab("/")
  expect tab.texts(css("blockquote")) == ["“The whole house went up in one summer, in 1804.”"]
  expect tab.texts(css(".verdict")) == List.filled(5, Text("Not yet dated"))
  expect tab.texts(css(".chip")) == List.filled(15, Text("?"))
  expect tones(tab, ".floor").all(tone => tone == "undated")
  expect tones(tab, ".timber").all(tone => tone == "undated")
}

test "the plan tells cellar timbers from attic ones, and draws each in its own room" {
  tab = open_tab("/")
  expect tab.count(css(".timber.cellar")) == 6 and tab.count(css(".timber.attic")) == 9
  for site in Site.all {
    floor = ":nth-child({Int(site.room) + 1} of .floor)"
    from_wall = number_in(tab, "[data-site={site.name}]", "d") - number_in(tab, floor, "x")
    expect 0.0 < from_wall < number_in(tab, floor, "width")
  }
}

test "a room is colored by its second timber from one winter, and not before" {
  tab = open_tab("/")
  play(tab, 0, 3)
  expect advice(tab).ends_with("It takes two timbers from one winter to date the dairy.")
  expect tones(tab, ".floor")[0] == "undated" and tab.count(css(".plan .year")) == 0
  expect tones(tab, ".timber").first_items(3) == ["unexplained", "undated", "undated"]
  play(tab, 3, 4)
  expect advice(tab).ends_with("so the dairy went up in 1897, 93 years later than the family says.")
  expect tones(tab, ".floor")[0] == "added" and tab.texts(css(".plan .year")) == ["1897"]
  expect tones(tab, ".timber").first_items(3) == ["added", "added", "undated"]
}

test "the finished plan shows the additions, the repairs and the reused wood" {
  set_time_limit(2m)
  tab = open_tab("/")
  tab.set_reduced_motion(true)
  play(tab, 0, 15)
  expect advice(tab).ends_with(
    "That's 62 years before the kitchen went up, so it was reused. See the empty mortise?"
  )
  expect tab.texts(css(".plan .year")) == ["1897", "1767", "1804", "1804", "1845"]
  expect tab.texts(css(".verdict")) == [
    "1897, 93 years later",
    "1767, 37 years earlier",
    "1804, as told",
    "1804, as told",
    "1845, 41 years later",
  ]
  expect tones(tab, ".floor") == ["added", "older", "as_told", "as_told", "added"]
  expect tones(tab, ".timber").join(" ")
    == "added added added older older reused as_told repair as_told as_told as_told reused repair added added"
  expect tab.texts(css(".chip")).join(" ")
    == "1896 1896 1896 1766 1766 1705 1803 1959 1803 1803 1803 1763 1926 1844 1844"
  expect tab.texts(css(".tag.tone-repair")) == ["1959", "1926"]
  expect tab.texts(css(".tag.tone-reused")) == ["1763"]
  expect tab.count(css(".mortise")) == 2
    and tab.count(css("[aria-label='Kitchen joist'] .mortise")) == 1
  wait(1s)
  tab.click("See the verdict")
  expect tab.is_visible("The Ashdowns are right about 2 rooms of 5")
  tab.click("Hall ridge beam, cut in 1959, repair")
  expect advice(tab).ends_with("By then the hall had stood since 1804, so this is a repair.")
}
