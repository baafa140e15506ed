import ./builder
import ./example

const ridge = `{"site": "hall_ridge", "year": 1959}`
const sill = `{"site": "dairy_sill", "year": 1896}`

const pins: List<Pin> = [
  Pin { site: :hall_ridge, year: 1959 },
  Pin { site: :dairy_sill, year: 1896 },
]

fn read(last_house: Str, houses: [Text]) -> Progress {
  text = `{"last_house": ` + last_house + `, "pins": [` + houses.join(", ") + "]}"
  Progress.read(text) else panic("{text} was refused")
}

test "a pin that can't be read is the only one that's dropped" {
  damaged = each(
    `{"site": "hall_girder", "year": 9999}`,
    `{"site": "hall_girder", "year": 2027}`,
    `{"site": "hall_girder", "year": 0}`,
    `{"site": "hall_girder", "year": 1803.5}`,
    `{"site": "hall_girder", "year": 1e400}`,
    `{"site": "hall_girder", "year": "soon"}`,
    `{"site": "hall_girder", "year": 1803, "year": 9999}`,
    `{"site": "hall_girder"}`,
    `{"site": "porch_post", "year": 1803}`,
    "null",
    "[]",
  )
  progress = read("7", ["[1, [{ridge}, {sill}]]", "[2, [{ridge}, {damaged}, {sill}]]"])
  expect progress.pins_of(1) == pins and progress.pins_of(2) == pins
  expect progress.last_house == 7
}

test "a house that can't be read is the only one that's dropped" {
  damaged = each("null", "[]", "[2]", "[2, 1959]", "[2.5, [{ridge}]]", `["two", [` + ridge + "]]")
  progress = read("3", ["[1, [{ridge}, {sill}]]", damaged, "[3, [{ridge}, {sill}]]"])
  expect progress.pins.keys() == [1, 3] and progress.pins.values() == [pins, pins]
}

test "a house that's listed twice keeps the pins of both" {
  expect read("1", ["[1, [{ridge}]]", "[1, [{sill}]]"]).pins_of(1) == pins
}

test "if the last house can't be read, it's the last one that has a pin" {
  progress = read(each("0", "1000", "null", `"oak"`), ["[4, [{ridge}, {sill}]]"])
  expect progress.last_house == 4 and progress.pins_of(4) == pins
}

test "text that's no save at all is refused" {
  expect Progress.read(each("", "oak", "[]", `{"pins": 3}`, `{"pins": [[1, [`)) is none
}

test "a save that's cut short anywhere is refused, and not mended" {
  whole = json.encode(read("3", ["[1, [{ridge}, {sill}]]", "[3, [{ridge}]]"]))
  for size in 0..whole.size { expect Progress.read(whole.first_bytes(size)) is none }
}

test "salvaging a sound save loses nothing" (
  steps: [(HouseNumber, Pin)],
  answers: [(HouseNumber, Answer)],
  last: HouseNumber,
) {
  var progress = Progress {}
  for (number, pin) in steps { progress.add(number, pin) }
  for (number, answer) in answers { progress.add_answer(number, answer) }
  progress.last_house = last
  expect salvage(json.encode(progress)) == progress
}

test "a sound save reopens with the very chain that she made, in whatever order" (
  number: HouseNumber,
  choices: [u8],
) {
  set_time_limit(2m)
  var survey = Survey(builder.build(number)), progress = Progress {}
  for choice in choices.first_items(Site.all.size) {
    ready = Site.all.filter(site => survey.is_ready(site))
    site = ready[Int(choice) % ready.size]
    year = survey.house.timber(site).last_year
    expect survey.pin(site, year)
    progress.add(number, Pin { site, year })
    expect progress.resume(number, survey.house) == survey
  }
}

const right = Answer { room: :dairy, verdict: :added }
const last_pin = Pin { site: :dairy_joist, year: 1870 }

// The worn example, saved as house 1001 with two of the dairy's timbers pinned.
fn dairy_begun() -> Progress {
  var progress = Progress {}
  for (site, year) in [(Site.hall_purlin, 1950), (:dairy_purlin, 1899), (:dairy_sill, 1890)] {
    progress.add(1001, Pin { site, year })
  }

  progress
}

fn rooms_judged(progress: Progress) -> Size { progress.reopen(1001, example.worn()).judged.size }

test "a saved answer counts only if it's right, and is this house's" {
  var progress = dairy_begun()
  progress.add(1001, last_pin)
  progress.add_answer(1001, Answer { room: :dairy, verdict: :older })
  progress.add_answer(1002, right)
  expect rooms_judged(progress) == 0
  progress.add_answer(1001, right)
  progress.add(1001, Pin { site: :loom_joist, year: 1829 })
  expect rooms_judged(progress) == 1
}

test "an answer for a room that isn't all pinned is ignored, and she's asked once it is" {
  var progress = dairy_begun()
  progress.add_answer(1001, right)
  expect rooms_judged(progress) == 0
  progress.add(1001, last_pin)
  expect rooms_judged(progress) == 0
}

test "starting over forgets one house's answers" {
  var progress = Progress {}
  for number in [1001, 1002] { progress.add_answer(number, right) }
  progress.forget(1001)
  expect json.encode(progress)
    == `{"last_house":1,"pins":[],"answers":[[1002,[{"room":"dairy","verdict":"added"}]]]}`
}

fn read_answers(answers: Str) -> Progress {
  text = `{"pins": [[1, [` + "{ridge}, {sill}" + `]]], "answers": ` + answers + "}"
  Progress.read(text) else panic("{text} was refused")
}

test "an answer that can't be read is the only one that's dropped" {
  damaged = each(`{"room": "porch", "verdict": "older"}`, `{"room": "hall", "verdict": 3}`, "null")
  progress = read_answers(`[7, [1001, [` + damaged + `, {"room": "dairy", "verdict": "added"}]]]`)
  expect progress.answers_of(1001) == [right] and progress.pins_of(1) == pins
}

test "answers that can't be read at all cost no date" {
  expect read_answers(each("3", "null", `{"1001": 1}`, `"oak"`)).pins_of(1) == pins
}
