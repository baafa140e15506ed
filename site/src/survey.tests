import ./builder
import ./example
import ./rings { present }

test "pinning a timber adds its older rings to the chain" {
  var survey = Survey(example.kept())
  expect survey.chain.size == 120
  expect survey.pin(:hall_ridge, 1950)

  // The ridge beam's hundred rings run from 1851 to 1950.
  expect survey.chain == example.weather()[..176].list()
  expect survey.dates.get(:hall_ridge) == 1950 and survey.dates.size == 1
}

test "a timber that's one year out is refused" {
  var survey = Survey(example.kept())
  expect not survey.pin(:hall_ridge, 1949) and not survey.pin(:hall_ridge, 1951)
  expect survey.dates.is_empty()
}

test "a timber can't be dated until the chain reaches it, or be dated twice" {
  var survey = Survey(example.kept())
  expect not survey.is_ready(:dairy_sill) and not survey.pin(:dairy_sill, 1899)
  expect survey.pin(:hall_ridge, 1950) and not survey.pin(:hall_ridge, 1950)
  expect survey.is_ready(:dairy_sill) and survey.pin(:dairy_sill, 1899)
}

test "a timber that lies inside the chain leaves it as it was" {
  var survey = Survey(example.kept())
  expect survey.pin(:hall_ridge, 1950) and survey.pin(:dairy_sill, 1899)
  chain = copy survey.chain
  expect survey.pin(:dairy_joist, 1899) and survey.chain == chain
}

// This counts by calendar years, and shares no code with the comparison that it checks.
fn percent_agreeing(survey: Survey, site: Site, last_year: Int) -> Int? {
  var agreeing = 0, compared = 0
  for ring, width in survey.house.timber(site).rings {
    other = survey.chain.get(2026 - (last_year - ring)) else continue
    compared += 1
    if -9 <= width - other <= 9 { agreeing += 1 }
  }

  if compared >= 40 { agreeing * 100 / compared } else { none }
}

test "in any order, each true year is the clear best, and the house gets finished" (
  number: builder.HouseNumber,
  choices: [u8],
) {
  set_time_limit(2m)
  var survey = Survey(builder.build(number))
  for turn in 0..Site.all.size {
    ready = Site.all.filter(site => survey.is_ready(site))
    site = ready[Int(choices.get(turn) else 0) % ready.size]
    last_year = survey.house.timber(site).last_year
    for year in 1550..=present {
      percent = percent_agreeing(survey, site, year) else continue
      expect if year == last_year { percent >= 85 } else { percent <= 60 }
    }

    expect survey.pin(site, last_year)
  }

  expect survey.is_complete() and survey.next_timber() is none
}

test "a worn timber is pinned by its last ring, and its lost rings count for nothing" {
  var survey = Survey(example.worn())
  expect survey.pin(:hall_purlin, 1950)

  // The chain goes back to 1851. Both of these were cut in 1899, and end in 1890 and 1870.
  expect survey.fit(:dairy_sill, 1890).overlap == 40 and not survey.is_ready(:dairy_joist)
  expect not survey.pin(:dairy_sill, 1899) and survey.pin(:dairy_sill, 1890)
  expect survey.chain == example.weather()[..236].list()
}

test "a room takes just its right answer, once its three timbers are pinned" {
  var survey = Survey(example.worn())
  expect survey.pin(:hall_purlin, 1950)
    and survey.pin(:dairy_purlin, 1899)
    and survey.pin(:dairy_sill, 1890)
  survey.answer(:dairy, :added)
  expect survey.judged.is_empty() and survey.next_question() is none
  expect survey.pin(:dairy_joist, 1870) and survey.next_question() == :dairy
  for wrong in [Verdict.older, :as_told, :cant_tell] { survey.answer(:dairy, wrong) }
  expect survey.judged.is_empty()
  survey.answer(:dairy, :added)
  expect survey.judged.has(:dairy) and survey.next_question() is none
}

test "a worn house is finished by its fifth answer, and any other by its last pin" {
  plain = example.all_pinned(example.kept())
  expect plain.is_finished() and plain.next_question() is none
  var survey = example.all_pinned(example.worn())
  for room in Room.all {
    expect not survey.is_finished() and survey.next_question() == room
    survey.answer(room, survey.house.right_answer(room))
  }

  expect survey.is_finished()
}
