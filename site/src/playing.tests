// Steps that the page tests share. They play the first house, where the family says 1804, the oak
// has 136 rings, and the timbers are these.
import json
import test_tabs { BrowserTab, css, open_blank_tab, wait }
import ./builder { HouseNumber }
import ./layout { Room, Site }
import ./progress { Answer, Pin, Progress }
import ./salvage

pub const strip = css("#strip")
pub const save_key = "rings-in-the-rafters"

// These are in an order that they can be dated in, with the year that each was cut.
pub const true_dates: List<(Text, Int)> = [
  ("Hall ridge beam", 1959), ("Loom room purlin", 1926),
  ("Dairy purlin", 1896), ("Dairy sill", 1896), ("Dairy joist", 1896),
  ("Loom room joist", 1844), ("Loom room wall plate", 1844),
  ("Hall purlin", 1803), ("Hall girder", 1803), ("Parlor sill", 1803), ("Parlor ridge beam", 1803),
  ("Kitchen purlin", 1766), ("Kitchen ridge beam", 1766),
  ("Parlor purlin", 1763), ("Kitchen joist", 1705),
]

// A press that comes soon after another in the same place is taken for half of a double press. Stet
// allows that half a second, and taps.stet a little more.
pub fn wait_out_double_press() { wait(600ms) }

pub type Press = click | double_click | tap | enter | held_enter | space

// Presses a button as a step of its own, whatever was pressed just before.
pub fn press(tab: BrowserTab, button: Str, how: Press = :click) {
  wait_out_double_press()
  match how {
    :click => tab.click(button)
    :double_click => tab.double_click(button)
    :tap => tab.tap(button)
    :enter | :space => tab.press_in(button, how.name)
    :held_enter => {
      tab.focus(button)
      hold(tab, "enter", repeats: 3)
    }
  }
}

// Holds a key down until it has repeated, wherever the focus goes meanwhile.
pub fn hold(tab: BrowserTab, key: Str, repeats: Size = 1, pause: Duration? = none) {
  tab.key_down(key)
  for _ in 0..repeats {
    if pause is some(time) { wait(time) }
    tab.key_repeat(key)
  }

  tab.key_up(key)
}

pub fn pick(tab: BrowserTab, label: Str) {
  tab.press_in(css(".beam[aria-label='{label}']"), "enter")
}

pub fn pick_from_list(tab: BrowserTab, label: Str) {
  tab.click(css(".chip[aria-label^='{label}']"))
}

pub fn ring_year(tab: BrowserTab) -> Int {
  tab.texts(css(".ring-year"))[0].to_int() else panic("the timber isn't at a year")
}

pub fn slide_to(tab: BrowserTab, year: Int) {
  distance = ring_year(tab) - year
  arrow = if distance > 0 { "left" } else { "right" }
  for _ in 0..distance.abs() / 10 { tab.press_in(strip, "shift+{arrow}") }
  for _ in 0..distance.abs() % 10 { tab.press_in(strip, arrow) }
}

pub fn date(tab: BrowserTab, label: Str, year: Int) {
  pick(tab, label)
  slide_to(tab, year)
  tab.click("Pin it here")
}

pub fn advice(tab: BrowserTab) -> Text { tab.texts(css(".bench .words p")).join(" ") }

pub fn status(tab: BrowserTab) -> Text { tab.texts(css(".progress")).join("") }

pub fn tones(tab: BrowserTab, selector: Str) -> List<Text> {
  List.filled_by(tab.count(css(selector)), at => {
    classes = tab.attribute(css(":nth-child({at + 1} of {selector})"), "class") else ""
    classes.words().list().filter_map(name => name.strip_prefix("tone-")).join("")
  })
}

// Opens the page in a window of this size, with nothing saved.
pub fn open_at(width: Int, height: Int) -> BrowserTab {
  tab = open_blank_tab()
  tab.resize(width, height)
  tab.visit("/")
  tab
}

// A finger gets larger buttons.
pub fn open_by_touch(save: Str) -> BrowserTab {
  tab = open_blank_tab()
  tab.add_touch_screen()
  tab.set_reduced_motion(true)
  tab.store(:local, save_key, save)
  tab.visit("/")
  tab
}

// Dates whichever timber is next, in any house.
pub fn date_by_hints(tab: BrowserTab) {
  tab.click(css(".bench .primary"))
  for button in ["Hint", "Show me", "Pin it here"] {
    wait(1s)
    tab.click(button)
  }
}

// Opens the page in a browser that has this text saved.
pub fn open_with_save(text: Str) -> BrowserTab {
  tab = open_blank_tab()
  tab.store(:local, save_key, text)
  tab.visit("/")
  tab
}

// The saved text once the youngest `count` timbers have been dated in each of these houses.
pub fn save_of(numbers: [HouseNumber], count: Size) -> Text {
  var progress = Progress {}
  for number in numbers {
    house = builder.build(number)
    for site in Site.all.sorted_by(site => -house.timber(site).last_year).first_items(count) {
      progress.add_pin(number, Pin { site, year: house.timber(site).last_year })
    }
  }

  json.encode(progress)
}

// The saved text for a worn house with every timber pinned, and the first `count` rooms judged.
pub fn save_with_answers(number: HouseNumber, count: Size) -> Text {
  var progress = salvage.read(save_of([number], 15)) else panic("the save was refused")
  house = builder.build(number)
  for room in Room.all.first_items(count) {
    progress.add_answer(number, Answer(room, house.right_answer(room)))
  }

  json.encode(progress)
}

// Opens the last of these houses.
pub fn open_with_houses(numbers: [HouseNumber], count: Size) -> BrowserTab {
  open_with_save(save_of(numbers, count))
}

pub fn open_with_dates(number: HouseNumber, count: Size) -> BrowserTab {
  open_with_houses([number], count)
}

// The number in an attribute such as "12.5%" or "scale(3)". If there are several, it's the first.
pub fn number_in(tab: BrowserTab, selector: Str, attribute: Str) -> F64 {
  text = tab.attribute(css(selector), attribute) else panic("{selector} has no {attribute}")
  from = text.bytes.find_where(c => c is '0'..='9' | '-') else panic("{text} has no number")
  digits = text.bytes[from..]
  to = digits.find_where(c => c is not '0'..='9' | '-' | '.') else digits.size
  digits[..to].utf8()?.to_float() else panic("{text} has no number")
}
