const ridge = Pin { site: :hall_ridge, year: 1959 }
const right = Answer { room: :dairy, verdict: :added }

test "starting over forgets one house's answers" {
  var progress = Progress {}
  for number in [1001, 1002] { progress.add_answer(number, right) }
  progress.forget(1001)
  expect json.encode(progress)
    == `{"last_house":1,"pins":[],"answers":[[1002,[{"room":"dairy","verdict":"added"}]]]}`
}

test "taking a pin back drops each saved date of that timber, and its room's answer" {
  var progress = Progress {}
  for number in [1001, 1002] {
    for year in [1869, 1870, 1870] { progress.add_pin(number, Pin { site: :dairy_joist, year }) }
    progress.add_answer(number, right)
  }

  progress.add_pin(1001, ridge)
  progress.add_answer(1001, Answer { room: :hall, verdict: :older })
  progress.last_house = 1002
  progress.take_back(1001, :dairy_joist)
  expect progress.pins_of(1001) == [ridge]
  expect progress.answers_of(1001) == [Answer { room: :hall, verdict: :older }]
  expect progress.pins_of(1002).size == 3 and progress.answers_of(1002) == [right]
  expect progress.last_house == 1002
}

test "taking back the only pin leaves nothing of it in the save" {
  var progress = Progress {}
  progress.add_pin(1, ridge)
  progress.take_back(1, :hall_ridge)
  expect json.encode(progress) == `{"last_house":1,"pins":[]}`
}
