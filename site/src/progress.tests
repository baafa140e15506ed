import ./builder

const ridge = `{"site": "hall_ridge", "year": 1959}`
const sill = `{"site": "dairy_sill", "year": 1896}`

const pins: List<Pin> = [
  Pin { site: :hall_ridge, year: 1959 },
  Pin { site: :dairy_sill, year: 1896 },
]

fn read(last_house: Str, houses: [Text]) -> Progress {
  text = `{"last_house": ` + last_house + `, "pins": [` + houses.join(", ") + "]}"
  Progress.read(text) else panic("{text} was refused")
}

test "a pin that can't be read is the only one that's dropped" {
  damaged = each(
    `{"site": "hall_girder", "year": 9999}`,
    `{"site": "hall_girder", "year": 2027}`,
    `{"site": "hall_girder", "year": 0}`,
    `{"site": "hall_girder", "year": 1803.5}`,
    `{"site": "hall_girder", "year": 1e400}`,
    `{"site": "hall_girder", "year": "soon"}`,
    `{"site": "hall_girder", "year": 1803, "year": 9999}`,
    `{"site": "hall_girder"}`,
    `{"site": "porch_post", "year": 1803}`,
    "null",
    "[]",
  )
  progress = read("7", ["[1, [{ridge}, {sill}]]", "[2, [{ridge}, {damaged}, {sill}]]"])
  expect progress.pins_of(1) == pins and progress.pins_of(2) == pins
  expect progress.last_house == 7
}

test "a house that can't be read is the only one that's dropped" {
  damaged = each("null", "[]", "[2]", "[2, 1959]", "[2.5, [{ridge}]]", `["two", [` + ridge + "]]")
  progress = read("3", ["[1, [{ridge}, {sill}]]", damaged, "[3, [{ridge}, {sill}]]"])
  expect progress.pins.keys() == [1, 3] and progress.pins.values() == [pins, pins]
}

test "a house that's listed twice keeps the pins of both" {
  expect read("1", ["[1, [{ridge}]]", "[1, [{sill}]]"]).pins_of(1) == pins
}

test "if the last house can't be read, it's the last one that has a pin" {
  progress = read(each("0", "1000", "null", `"oak"`), ["[4, [{ridge}, {sill}]]"])
  expect progress.last_house == 4 and progress.pins_of(4) == pins
}

test "text that's no save at all is refused" {
  expect Progress.read(each("", "oak", "[]", `{"pins": 3}`, `{"pins": [[1, [`)) is none
}

test "a save that's cut short anywhere is refused, and not mended" {
  whole = json.encode(read("3", ["[1, [{ridge}, {sill}]]", "[3, [{ridge}]]"]))
  for size in 0..whole.size { expect Progress.read(whole.first_bytes(size)) is none }
}

test "salvaging a sound save loses nothing" (steps: [(HouseNumber, Pin)], last: HouseNumber) {
  var progress = Progress {}
  for (number, pin) in steps { progress.add(number, pin) }
  progress.last_house = last
  expect salvage(json.encode(progress)) == progress
}

test "a sound save reopens with the very chain that she made, in whatever order" (
  number: HouseNumber,
  choices: [u8],
) {
  set_time_limit(2m)
  var survey = Survey(builder.build(number)), progress = Progress {}
  for choice in choices.first_items(Site.all.size) {
    ready = Site.all.filter(site => survey.is_ready(site))
    site = ready[Int(choice) % ready.size]
    year = survey.house.timber(site).last_year
    expect survey.pin(site, year)
    progress.add(number, Pin { site, year })
    expect progress.resume(number, survey.house) == survey
  }
}
