import ./builder
import ./example

const ridge = `{"site": "hall_ridge", "year": 1959}`
const sill = `{"site": "dairy_sill", "year": 1896}`

const pins: List<Pin> = [
  Pin { site: :hall_ridge, year: 1959 },
  Pin { site: :dairy_sill, year: 1896 },
]

fn read(last_house: Str, houses: [Text]) -> Progress {
  text = `{"last_house": ` + last_house + `, "pins": [` + houses.join(", ") + "]}"
  Progress.read(text) else panic("{text} was refused")
}

test "a pin that can't be read is the only one that's dropped" {
  damaged = each(
    `{"site": "hall_girder", "year": 9999}`,
    `{"site": "hall_girder", "year": 2027}`,
    `{"site": "hall_girder", "year": 0}`,
    `{"site": "hall_girder", "year": 1803.5}`,
    `{"site": "hall_girder", "year": 1e400}`,
    `{"site": "hall_girder", "year": "soon"}`,
    `{"site": "hall_girder", "year": 1803, "year": 9999}`,
    `{"site": "hall_girder"}`,
    `{"site": "porch_post", "year": 1803}`,
    "null",
    "[]",
  )
  progress = read("7", ["[1, [{ridge}, {sill}]]", "[2, [{ridge}, {damaged}, {sill}]]"])
  expect progress.pins_of(1) == pins and progress.pins_of(2) == pins
  expect progress.last_house == 7
}

test "a house that can't be read is the only one that's dropped" {
  damaged = each("null", "[]", "[2]", "[2, 1959]", "[2.5, [{ridge}]]", `["two", [` + ridge + "]]")
  progress = read("3", ["[1, [{ridge}, {sill}]]", damaged, "[3, [{ridge}, {sill}]]"])
  expect progress.pins.keys() == [1, 3] and progress.pins.values() == [pins, pins]
}

test "a house that's listed twice keeps the pins of both" {
  expect read("1", ["[1, [{ridge}]]", "[1, [{sill}]]"]).pins_of(1) == pins
}

test "if the last house can't be read, it's the last one that has a pin" {
  progress = read(each("0", "1000", "null", `"oak"`), ["[4, [{ridge}, {sill}]]"])
  expect progress.last_house == 4 and progress.pins_of(4) == pins
}

test "text that's no save at all is refused" {
  expect Progress.read(each("", "oak", "[]", `{"pins": 3}`, `{"pins": [[1, [`)) is none
}

test "a save that's cut short anywhere is refused, and not mended" {
  whole = json.encode(read("3", ["[1, [{ridge}, {sill}]]", "[3, [{ridge}]]"]))
  for size in 0..whole.size { expect Progress.read(whole.first_bytes(size)) is none }
}

test "salvaging a sound save loses nothing" (
  steps: [(HouseNumber, Pin)],
  answers: [(HouseNumber, Answer)],
  last: HouseNumber,
) {
  var progress = Progress {}
  for (number, pin) in steps { progress.add_pin(number, pin) }
  for (number, answer) in answers { progress.add_answer(number, answer) }
  progress.last_house = last
  expect salvage(json.encode(progress)) == progress
}

test "a sound save reopens with the very chain that she made, in whatever order" (
  number: HouseNumber,
  choices: [u8],
) {
  set_time_limit(2m)
  var survey = Survey(builder.build(number)), progress = Progress {}
  for choice in choices.first_items(Site.all.size) {
    ready = Site.all.filter(site => survey.is_ready(site))
    site = ready[Int(choice) % ready.size]
    year = survey.house.timber(site).last_year
    expect survey.pin(site, year)
    progress.add_pin(number, Pin { site, year })
    expect progress.resume(number, survey.house) == survey
  }
}

const right = Answer { room: :dairy, verdict: :added }
const last_pin = Pin { site: :dairy_joist, year: 1870 }

// The worn example, saved as house 1001 with two of the dairy's timbers pinned.
fn dairy_begun() -> Progress {
  var progress = Progress {}
  for (site, year) in [(Site.hall_purlin, 1950), (:dairy_purlin, 1899), (:dairy_sill, 1890)] {
    progress.add_pin(1001, Pin { site, year })
  }

  progress
}

fn rooms_judged(progress: Progress) -> Size { progress.reopen(1001, example.worn()).judged.size }

test "a saved answer counts only if it's right, and is this house's" {
  var progress = dairy_begun()
  progress.add_pin(1001, last_pin)
  for verdict in [SavedVerdict.unknown, :older] {
    progress.add_answer(1001, Answer { room: :dairy, verdict })
  }

  progress.add_answer(1002, right)
  expect rooms_judged(progress) == 0
  progress.add_answer(1001, right)
  progress.add_pin(1001, Pin { site: :loom_joist, year: 1829 })
  expect rooms_judged(progress) == 1
}

test "an answer for a room that isn't all pinned is ignored, and she's asked once it is" {
  var progress = dairy_begun()
  progress.add_answer(1001, right)
  expect rooms_judged(progress) == 0
  progress.add_pin(1001, last_pin)
  expect rooms_judged(progress) == 0
}

test "starting over forgets one house's answers" {
  var progress = Progress {}
  for number in [1001, 1002] { progress.add_answer(number, right) }
  progress.forget(1001)
  expect json.encode(progress)
    == `{"last_house":1,"pins":[],"answers":[[1002,[{"room":"dairy","verdict":"added"}]]]}`
}

fn read_answers(answers: Str) -> Progress {
  text = `{"pins": [[1, [` + "{ridge}, {sill}" + `]]], "answers": ` + answers + "}"
  Progress.read(text) else panic("{text} was refused")
}

test "an answer that can't be read is the only one that's dropped" {
  damaged = each(`{"room": "porch", "verdict": "older"}`, `{"room": "hall", "verdict": 3}`, "null")
  progress = read_answers(`[7, [1001, [` + damaged + `, {"room": "dairy", "verdict": "added"}]]]`)
  expect progress.answers_of(1001) == [right] and progress.pins_of(1) == pins
}

test "answers that can't be read at all cost no date" {
  expect read_answers(each("3", "null", `{"1001": 1}`, `"oak"`)).pins_of(1) == pins
}

test "taking a pin back drops each saved date of that timber, and its room's answer" {
  var progress = Progress {}
  for number in [1001, 1002] {
    for year in [1869, 1870, 1870] { progress.add_pin(number, Pin { ..last_pin, year }) }
    progress.add_answer(number, right)
  }

  progress.add_pin(1001, pins[0])
  progress.add_answer(1001, Answer { room: :hall, verdict: :older })
  progress.last_house = 1002
  progress.take_back(1001, :dairy_joist)
  expect progress.pins_of(1001) == [pins[0]]
  expect progress.answers_of(1001) == [Answer { room: :hall, verdict: :older }]
  expect progress.pins_of(1002).size == 3 and progress.answers_of(1002) == [right]
  expect progress.last_house == 1002
}

test "taking back the only pin leaves nothing of it in the save" {
  var progress = Progress {}
  progress.add_pin(1, pins[0])
  progress.take_back(1, :hall_ridge)
  expect json.encode(progress) == `{"last_house":1,"pins":[]}`
}

// The pinned timbers that the oak leads to, forty years of overlap at a time, by calendar years.
fn linked_to_oak(house: House, pinned: Set<Site>) -> Set<Site> {
  var linked = Set<Site>(), first_year = 2027 - house.oak.size
  for site in Site.all.sorted_by(site => -house.timber(site).last_year) {
    timber = house.timber(site)
    if not pinned.has(site) or timber.last_year - first_year + 1 < 40 { continue }
    linked.add(site)
    first_year = min(first_year, timber.last_year - timber.rings.size + 1)
  }

  linked
}

// Pins the youngest timber or answers a question, and says whether there was one.
fn work_on(edit progress: Progress, number: HouseNumber, house: House) -> Bool {
  survey = progress.reopen(number, house)
  if survey.next_question() is some(room) {
    progress.add_answer(number, Answer(room, house.right_answer(room)))
    return true
  }

  site = survey.next_timber() else return false
  progress.add_pin(number, Pin { site, year: house.timber(site).last_year })
  true
}

test "whatever she pins, answers and takes back, the rest of her work is kept and she can finish" (
  number: HouseNumber,
  steps: [(Site, Bool)],
) {
  set_time_limit(2m)
  house = builder.build(number)
  var progress = Progress {}
  while work_on(edit progress, number, house) {}
  var pinned = Set.of(Site.all), answered = Set.of(Room.all.filter(_ => house.is_worn))
  for (site, answers) in steps.first_items(30) {
    before = progress.reopen(number, house)
    if answers and before.awaits_answer(site.room) {
      progress.add_answer(number, Answer(site.room, house.right_answer(site.room)))
      answered.add(site.room)
    } else if before.dates.has(site) {
      progress.take_back(number, site)
      pinned.swap_remove(site)
      answered.swap_remove(site.room)
      expect progress.reopen(number, house).is_ready(site)
    } else if before.is_ready(site) {
      progress.add_pin(number, Pin { site, year: house.timber(site).last_year })
      pinned.add(site)
    }

    (after, linked) = (progress.reopen(number, house), linked_to_oak(house, pinned))
    expect Set.of(after.dates.keys()) == linked
    for room in Room.all {
      expect after.judged.has(room)
        == (answered.has(room) and room.sites().all(it => linked.has(it)))
    }
  }

  // She has only to do again what she took back.
  var steps_left = 15 - pinned.size + (if house.is_worn { 5 - answered.size } else { 0 })
  while work_on(edit progress, number, house) { steps_left -= 1 }
  expect steps_left == 0 and progress.reopen(number, house).is_finished()
}

test "a date is set aside only if it's true, and the chain doesn't reach it" {
  var progress = Progress {}
  for (site, year) in [(Site.dairy_sill, 1899), (:dairy_sill, 1899), (:dairy_joist, 1898)] {
    progress.add_pin(1, Pin { site, year })
  }

  expect progress.set_aside(1, progress.reopen(1, example.kept())) == [:dairy_sill]
  progress.add_pin(1, Pin { site: :hall_ridge, year: 1950 })
  expect progress.set_aside(1, progress.reopen(1, example.kept())) == []
}
