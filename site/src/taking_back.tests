// Taking back one pin.
import test_tabs { BrowserTab, css, open_tab, wait }
import ./playing {
  advice, ring_year, date, hold, open_with_dates, open_with_save, pick, press, save_with_answers,
  status, strip, tones, wait_out_double_press,
}

with test_tabs

fn take_back(tab: BrowserTab, label: Str) {
  pick(tab, label)
  press(tab, "Take it back")
  wait_out_double_press()
}

// The hall ridge beam, the loom room purlin, and the dairy's three.
fn open_with_five_pins() -> BrowserTab {
  tab = open_tab("/")
  for (label, year) in playing.true_dates[..5] { date(tab, label, year) }
  tab
}

// The count, the list and the plan.
fn findings(tab: BrowserTab) -> List<Text> {
  tab.texts(css(".progress, .verdict, .chip span, .plan .year"))
    + tones(tab, ".floor")
    + tones(tab, ".timber")
}

fn expect_same_after_reload(tab: BrowserTab) {
  before = findings(tab)
  tab.reload()
  expect findings(tab) == before
}

fn dairy(tab: BrowserTab) -> List<Text> {
  tab.texts(css(".rooms li:first-child :is(.verdict, .chip span)"))
}

// Presses the main button and takes the hints, and gives each question the first answer that's
// taken.
fn finish(tab: BrowserTab) {
  tab.set_reduced_motion(true)
  for _ in 0..15 {
    wait_out_double_press()
    playing.date_by_hints(tab)
    for answer in ["Older", "Later", "As told", "Can't tell"] {
      if tab.count(css("#answers")) == 1 { press(tab, answer) }
    }
  }
}

test "a timber that's taken back is undated, and its room goes by its other pins" {
  set_time_limit(2m)
  tab = open_with_five_pins()
  wait(2s)
  expect tab.texts(css(".decade")).first_items(2) == ["1890", "1880"]
  press(tab, "Take it back")
  expect status(tab) == "House 1: 4 of 15 timbers dated"
  expect dairy(tab) == ["1897, 93 years later", "1896", "1896", "?"]
  expect tones(tab, ".timber").first_items(3) == ["added", "added", "undated"]
  expect tab.texts(css(".decade")).first_items(2) == ["90", "80"]
  expect tab.has_text(css(".bench h2"), "Dairy joist") and ring_year(tab) == 1945
  expect tab.is_visible("Hint") and tab.is_visible("Pin it here")

  take_back(tab, "Dairy sill")
  expect status(tab) == "House 1: 3 of 15 timbers dated"
  expect dairy(tab) == ["Not yet dated", "1896", "?", "?"] and tones(tab, ".floor")[0] == "undated"
  expect tab.is_visible("Dairy purlin, cut in 1896, dated")
  expect tab.texts(css(".tag")) == ["1896", "1959", "1926"]
  expect_same_after_reload(tab)
  date(tab, "Dairy sill", 1896)
  expect dairy(tab) == ["1897, 93 years later", "1896", "1896", "?"]
}

test "the verdict and the replay wait until the house is finished again" {
  set_time_limit(4m)
  tab = open_tab("/")
  finish(tab)
  finished = findings(tab)
  take_back(tab, "Dairy joist")
  expect status(tab) == "House 1: 14 of 15 timbers dated"
  press(tab, "Whole house")
  expect not tab.screen().contains("right about") and not tab.is_visible("Watch it grow")
  press(tab, "Next beam")
  expect tab.has_text(css(".bench h2"), "Dairy joist")
  date(tab, "Dairy joist", 1896)
  press(tab, "See the verdict")
  expect tab.is_visible("The Ashdowns are right about 2 rooms of 5")
  expect tab.is_visible("Watch it grow") and findings(tab) == finished
}

test "a worn room's answer is forgotten, and she's asked again" {
  set_time_limit(4m)
  tab = open_tab("/?house=1001")
  finish(tab)
  (finished, verdicts) = (findings(tab), tab.texts(css(".verdict")))
  take_back(tab, "Dairy purlin")
  expect status(tab) == "House 1001: 14 of 15 timbers dated"
  expect dairy(tab) == ["Not yet dated", "?", "1817–1879", "1826"]
  expect tab.is_visible("Dairy sill, cut from 1817 to 1879, dated")
  expect tab.is_visible("Dairy joist, cut in 1826, dated")
  expect tab.texts(css(".verdict"))[1..] == verdicts[1..]
  expect_same_after_reload(tab)
  date(tab, "Dairy purlin", 1821)
  expect tab.is_visible("How old is the dairy?") and tones(tab, ".floor")[0] == "undated"
  expect_same_after_reload(tab)
  for button in ["Judge the dairy", "Later"] { press(tab, button) }
  expect advice(tab).starts_with("Right.") and findings(tab) == finished
}

test "another tab follows, and the house that was last pinned in is still the one that opens" {
  set_time_limit(2m)
  first = open_with_five_pins()
  first.click("Another house")
  playing.date_by_hints(first)
  first.back()
  second = open_tab("/?house=1")
  take_back(first, "Dairy joist")
  for tab in [first, second] { expect status(tab) == "House 1: 4 of 15 timbers dated" }
  expect status(open_tab("/")) == "House 2: 1 of 15 timbers dated"
}

test "a timber that she was shown starts afresh, whichever tab takes it back" {
  set_time_limit(2m)
  (first, second) = (open_tab("/"), open_tab("/"))
  playing.date_by_hints(first)
  first.press_in(strip, ",")
  pick(second, "Hall ridge beam")
  always(
    () => first.count(css(".hinted, .sample.ready.matching")) == 0,
    () => press(if each(true, false) { first } else { second }, "Take it back"),
  )
  for tab in [first, second] {
    expect ring_year(tab) == 1945 and tab.is_visible("Hint")
    expect advice(tab).starts_with("Drag it") and tab.count(css(".pointed")) == 0
  }
}

test "taking a pin back keeps what another tab saved before this one heard of it" {
  tab = open_with_dates(1, 4)
  tab.store(:local, playing.save_key, playing.save_of([1, 2], 5), is_heard: false)
  take_back(tab, "Dairy sill")
  expect dairy(tab) == ["1897, 93 years later", "1896", "?", "1896"]
  expect status(open_tab("/")) == "House 2: 5 of 15 timbers dated"
}

test "a question that's open in another tab closes, and is asked afresh" {
  set_time_limit(2m)
  (first, second) = (open_with_save(save_with_answers(1001, 0)), open_tab("/"))
  for button in ["Dairy: judge it", "Older", "Later"] { press(second, button) }
  take_back(first, "Dairy purlin")
  expect second.count(css("#time-scale")) == 0 and dairy(second)[0] == "Not yet dated"
  date(first, "Dairy purlin", 1821)
  expect advice(second).starts_with("The family says 1793")
}

test "only a pinned timber has Take it back" {
  tab = open_with_dates(1, 1)
  expect not tab.is_visible("Take it back")
  for label in ["Hall ridge beam", "Loom room purlin", "Kitchen joist", "The fresh oak"] {
    pick(tab, label)
    expect tab.is_visible("Take it back") == (label == "Hall ridge beam")
  }
}

test "a double click on the pin, or a held Enter, leaves the timber pinned" {
  tab = open_tab("/")
  pick(tab, "Hall ridge beam")
  playing.slide_to(tab, 1959)
  match each("double click", "held on the rings", "held on the pin") {
    "double click" => tab.double_click("Pin it here")
    how => {
      if how == "held on the pin" { tab.focus("Pin it here") }
      hold(tab, "enter", repeats: 3)
    }
  }

  expect status(tab) == "House 1: 1 of 15 timbers dated" and tab.is_visible("Take it back")
}

test "keys alone take a pin back, and then slide the timber" {
  tab = open_tab("/")
  pick(tab, "Hall ridge beam")
  playing.slide_to(tab, 1959)
  for key in ["enter", "shift+tab"] { tab.press(key) }
  expect tab.is_focused("Take it back")
  hold(tab, each("enter", "space"))
  tab.press("right")
  expect status(tab) == "House 1: 0 of 15 timbers dated"
  expect ring_year(tab) == 1946 and advice(tab).starts_with("Drag it")
}

const fourteen_wait = "14 older dates come back when the chain reaches them."

// In each of these houses, the oak reaches just one timber.
test "dates and answers that rest on the timber are set aside, and come back with it" {
  set_time_limit(2m)
  is_worn = each(false, true)
  tab = if is_worn { open_with_save(save_with_answers(1001, 5)) } else { open_with_dates(1, 15) }
  finished = findings(tab)
  take_back(tab, "Hall ridge beam")
  expect status(tab).ends_with(": 0 of 15 timbers dated")
  expect advice(tab) == "Drag it to mirror the chain. {fourteen_wait}"
  expect_same_after_reload(tab)
  expect advice(tab) == "Pick a glowing beam. {fourteen_wait}"
  pick(tab, "Dairy sill")
  expect advice(tab).starts_with("Its date is kept") and not tab.is_visible("Take it back")
  playing.date_by_hints(tab)
  expect status(tab).ends_with(": 15 of 15 timbers dated")
  if is_worn {
    expect tab.is_visible("How old is the hall?") and tab.count(css(".verdict.waiting")) == 1
    press(tab, "Later")
  }

  expect findings(tab) == finished
}

test "only the dates that the chain no longer reaches are set aside" {
  tab = open_with_dates(1, 3)
  take_back(tab, "Loom room purlin")
  expect tab.texts(css(".tag")) == ["1959"]
  expect advice(tab).ends_with("1 older date comes back when the chain reaches it.")
  pick(tab, "Dairy sill")
  expect advice(tab).starts_with("The chain doesn't reach")

  // A second link can be taken back while the first is out.
  take_back(tab, "Hall ridge beam")
  date(tab, "Hall ridge beam", 1959)
  expect status(tab) == "House 1: 1 of 15 timbers dated"
  wait_out_double_press()
  date(tab, "Loom room purlin", 1926)
  expect status(tab) == "House 1: 3 of 15 timbers dated"
}

test "Start over forgets dates that are set aside, even if there are no others" {
  tab = open_with_dates(1, 15)
  take_back(tab, "Hall ridge beam")
  for button in ["Start over", "Forget the dates"] { press(tab, button) }
  expect tab.is_disabled("Start over") and advice(tab).starts_with("Each bar is one ring")
  date(tab, "Hall ridge beam", 1959)
  expect status(tab) == "House 1: 1 of 15 timbers dated"
  press(tab, "Take it back")
  expect tab.is_disabled("Start over")
}
