const ridge = `{"site": "hall_ridge", "year": 1959}`
const sill = `{"site": "dairy_sill", "year": 1896}`

const pins: List<Pin> = [
  Pin { site: :hall_ridge, year: 1959 },
  Pin { site: :dairy_sill, year: 1896 },
]

fn read_houses(last_house: Str, houses: [Text]) -> Progress {
  text = `{"last_house": ` + last_house + `, "pins": [` + houses.join(", ") + "]}"
  read(text) else panic("{text} was refused")
}

test "a pin that can't be read is the only one that's dropped" {
  damaged = each(
    `{"site": "hall_girder", "year": 9999}`,
    `{"site": "hall_girder", "year": 2027}`,
    `{"site": "hall_girder", "year": 0}`,
    `{"site": "hall_girder", "year": 1803.5}`,
    `{"site": "hall_girder", "year": 1e400}`,
    `{"site": "hall_girder", "year": "soon"}`,
    `{"site": "hall_girder", "year": 1803, "year": 9999}`,
    `{"site": "hall_girder"}`,
    `{"site": "porch_post", "year": 1803}`,
    "null",
    "[]",
  )
  progress = read_houses("7", ["[1, [{ridge}, {sill}]]", "[2, [{ridge}, {damaged}, {sill}]]"])
  expect progress.pins_of(1) == pins and progress.pins_of(2) == pins
  expect progress.last_house == 7
}

test "a house that can't be read is the only one that's dropped" {
  damaged = each("null", "[]", "[2]", "[2, 1959]", "[2.5, [{ridge}]]", `["two", [` + ridge + "]]")
  progress = read_houses("3", ["[1, [{ridge}, {sill}]]", damaged, "[3, [{ridge}, {sill}]]"])
  expect progress.pins.keys() == [1, 3] and progress.pins.values() == [pins, pins]
}

test "a house that's listed twice keeps the pins of both" {
  expect read_houses("1", ["[1, [{ridge}]]", "[1, [{sill}]]"]).pins_of(1) == pins
}

test "if the last house can't be read, it's the last one that has a pin" {
  progress = read_houses(each("0", "1000", "null", `"oak"`), ["[4, [{ridge}, {sill}]]"])
  expect progress.last_house == 4 and progress.pins_of(4) == pins
}

test "text that's no save at all is refused" {
  expect read(each("", "oak", "[]", `{"pins": 3}`, `{"pins": [[1, [`)) is none
}

test "a save that's cut short anywhere is refused, and not mended" {
  whole = json.encode(read_houses("3", ["[1, [{ridge}, {sill}]]", "[3, [{ridge}]]"]))
  for size in 0..whole.size { expect read(whole.first_bytes(size)) is none }
}

test "salvaging a sound save loses nothing" (
  steps: [(HouseNumber, Pin)],
  answers: [(HouseNumber, Answer)],
  last: HouseNumber,
) {
  var progress = Progress {}
  for (number, pin) in steps { progress.add_pin(number, pin) }
  for (number, answer) in answers { progress.add_answer(number, answer) }
  progress.last_house = last
  expect readable_parts(json.encode(progress)) == progress
}

fn read_answers(answers: Str) -> Progress {
  text = `{"pins": [[1, [` + "{ridge}, {sill}" + `]]], "answers": ` + answers + "}"
  read(text) else panic("{text} was refused")
}

test "an answer that can't be read is the only one that's dropped" {
  damaged = each(`{"room": "porch", "verdict": "older"}`, `{"room": "hall", "verdict": 3}`, "null")
  progress = read_answers(`[7, [1001, [` + damaged + `, {"room": "dairy", "verdict": "added"}]]]`)
  expect progress.answers_of(1001) == [Answer { room: :dairy, verdict: :added }]
  expect progress.pins_of(1) == pins
}

test "answers that can't be read at all cost no date" {
  expect read_answers(each("3", "null", `{"1001": 1}`, `"oak"`)).pins_of(1) == pins
}
