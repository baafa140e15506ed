import test_tabs { BrowserTab, css, open_tab, wait }
import ./builder { HouseNumber }
import ./playing { advice, date, number_in, tones, true_dates }

with test_tabs

fn play(tab: BrowserTab, from: Size, to: Size) {
  for (label, year) in true_dates[from..to] { date(tab, label, year) }
}

test "the plan starts blank" {
  tab = open_tab("/")
  expect tab.texts(css("blockquote")) == ["“The whole house went up in one summer, in 1804.”"]
  expect tab.texts(css(".verdict")) == List.filled(5, Text("Not yet dated"))
  expect tab.texts(css(".chip span")) == List.filled(15, Text("?"))
  expect tones(tab, ".floor").all(tone => tone == "undated")
  expect tones(tab, ".timber").all(tone => tone == "undated")
}

test "the list of rooms names each timber, dated or not" {
  tab = playing.open_with_dates(1, 4)
  expect tab.texts(css(".chip small")).join(", ")
    == "purlin, sill, joist, purlin, ridge beam, joist, purlin, ridge beam, girder, sill, ridge beam, purlin, purlin, joist, wall plate"
}

test "the key names each color" {
  tab = open_tab("/")
  expect tab.texts(css(".key li")).first_items(5)
    == ["As old as told", "Older still", "Addition", "Repair", "Reused wood"]
  expect tones(tab, ".key li").first_items(5) == ["as_told", "older", "added", "repair", "reused"]
}

const style_sheet: [u8] = embed "../style.css"

test "each tone has a color of its own" {
  colors = Tone.all.map(tone => {
    (_, rule) = style_sheet.cut_bytes(".tone-{tone.name} \{ --tone: ")
    (rule else panic("{tone.name} has no color")).cut(' ').0.list()
  })

  expect Set.of(colors).size == Tone.all.size
}

test "an undated timber's chip says whether the chain reaches it" {
  tab = open_tab("/")
  expect tab.is_visible("Hall ridge beam, ready to be dated")
  expect tab.is_visible("Loom room purlin, too old for the chain so far")
}

test "each year on the plan is in the room that it dates" {
  tab = playing.open_with_dates(1, 15)
  for (nth, year) in [(1, 1897), (2, 1767), (5, 1845)] {
    floor = ":nth-child({nth} of .floor)"
    label = ".plan :nth-child({nth} of .year)"
    expect tab.texts(css(label)) == ["{year}"]
    from_wall = number_in(tab, label, "transform") - number_in(tab, floor, "x")
    expect 0.0 < from_wall < number_in(tab, floor, "width")
  }
}

test "a room's own timber says how the room compares with the family's story" {
  tab = playing.open_with_dates(1, 15)
  playing.pick(tab, "Kitchen purlin")
  expect advice(tab)
    .ends_with("the kitchen went up in 1767, 37 years earlier than the family says.")
  playing.pick(tab, "Hall girder")
  expect advice(tab).ends_with("the hall went up in 1804, as told by the family.")
}

test "the plan tells cellar timbers from attic ones, and draws each in its own room" {
  tab = open_tab("/")
  expect tab.count(css(".timber.cellar")) == 6 and tab.count(css(".timber.attic")) == 9
  for site in Site.all {
    floor = ":nth-child({Int(site.room) + 1} of .floor)"
    from_wall = number_in(tab, "[data-site={site.name}]", "d") - number_in(tab, floor, "x")
    expect 0.0 < from_wall < number_in(tab, floor, "width")
  }
}

test "a room is colored by its second timber from one winter, and not before" {
  tab = open_tab("/")
  play(tab, 0, 3)
  expect advice(tab).ends_with("It takes two timbers from one winter to date the dairy.")
  expect tones(tab, ".floor")[0] == "undated" and tab.count(css(".plan .year")) == 0
  expect tones(tab, ".timber").first_items(3) == ["unexplained", "undated", "undated"]
  play(tab, 3, 4)
  expect advice(tab).ends_with("so the dairy went up in 1897, 93 years later than the family says.")
  expect tones(tab, ".floor")[0] == "added" and tab.texts(css(".plan .year")) == ["1897"]
  expect tones(tab, ".timber").first_items(3) == ["added", "added", "undated"]
}

test "the finished plan shows the additions, the repairs and the reused wood" {
  set_time_limit(2m)
  tab = open_tab("/")
  tab.set_reduced_motion(true)
  play(tab, 0, 15)
  expect advice(tab).ends_with(
    "That's 62 years before the kitchen went up, so it was reused. See the empty mortise?"
  )
  expect tab.texts(css(".plan .year")) == ["1897", "1767", "1804", "1804", "1845"]
  expect tab.texts(css(".verdict")) == [
    "1897, 93 years later",
    "1767, 37 years earlier",
    "1804, as told",
    "1804, as told",
    "1845, 41 years later",
  ]
  expect tones(tab, ".floor") == ["added", "older", "as_told", "as_told", "added"]
  expect tones(tab, ".timber").join(" ")
    == "added added added older older reused as_told repair as_told as_told as_told reused repair added added"
  expect tab.texts(css(".chip span")).join(" ")
    == "1896 1896 1896 1766 1766 1705 1803 1959 1803 1803 1803 1763 1926 1844 1844"
  expect tab.texts(css(".tag.tone-repair")) == ["1959", "1926"]
  expect tab.texts(css(".tag.tone-reused")) == ["1763"]
  expect tab.count(css(".mortise")) == 2
    and tab.count(css("[aria-label='Kitchen joist'] .mortise")) == 1
  wait(1s)
  tab.click("See the verdict")
  expect tab.is_visible("The Ashdowns are right about 2 rooms of 5")
  tab.click("Hall ridge beam, cut in 1959, repair")
  expect advice(tab).ends_with("By then the hall had stood since 1804, so this is a repair.")
}

test "a finished house of each story is drawn with its true years and colors" {
  set_time_limit(2m)
  number = HouseNumber(each(2..=8))
  (house, tab) = (builder.build(number), playing.open_with_dates(number, 15))
  built = house.history.built
  floors = built.map(year => {
    if year == house.legend { return "as_told" }
    if year < house.legend { "older" } else { "added" }
  })

  expect tab.texts(css(".plan .year")) == built.map(year => "{year}")
  expect tones(tab, ".floor").join(" ") == floors.join(" ")
  for site in Site.all {
    (timber, room) = (house.timber(site), Int(site.room))
    tone = match timber.cut - built[room] {
      -1 => floors[room]
      gap if gap < 0 => "reused"
      else => "repair"
    }

    beam = ".beam[aria-label='{site.label()}']"
    expect tab.count(css("[data-site={site.name}].tone-{tone}")) == 1
    expect tab.texts(css("{beam} .tag.tone-{tone}")) == ["{timber.cut}"]
    expect tab.count(css("{beam} .ring")) == timber.rings.size
    expect tab.count(css("{beam} .mortise")) == Int(tone == "reused")
  }
}
