import ./example

// Dates timbers of the example house, in this order.
fn after(sites: [Site]) -> Survey {
  var survey = Survey(example.kept())
  for site in sites { expect survey.pin(site, survey.house.timber(site).cut) }
  survey
}

fn finished() -> Survey {
  var survey = Survey(example.kept())
  while survey.next_timber() is some(site) {
    expect survey.pin(site, survey.house.timber(site).cut)
  }

  survey
}

test "one timber isn't enough to date a room, and two from one winter are" {
  expect verdict(after([:hall_ridge, :dairy_sill]), :dairy) == :unknown
  survey = after([:hall_ridge, :dairy_sill, :dairy_joist])
  expect year_built(survey, :dairy) == 1900 and verdict(survey, :dairy) == :added
  expect role(survey, :dairy_sill) == :original and role(survey, :dairy_purlin) is none
}

test "two timbers that disagree leave their room undecided" {
  survey = after([:hall_ridge, :dairy_sill, :loom_joist, :hall_purlin])
  expect verdict(survey, :hall) == :unknown and role(survey, :hall_ridge) is none
}

test "timbers from one winter in different rooms don't date either" {
  survey = after([:hall_ridge, :dairy_sill, :loom_joist, :hall_purlin, :parlor_ridge])
  expect year_built(survey, :hall) is none and year_built(survey, :parlor) is none
}

test "a finished survey finds the additions, the repair and the reused sill" {
  survey = finished()
  expect Room.all.map(room => verdict(survey, room)) == [:added, :older, :as_told, :as_told, :added]
  expect Site.all.filter(site => role(survey, site) == :repair) == [:hall_ridge]
  expect Site.all.filter(site => role(survey, site) == :reused) == [:parlor_sill]
  expect year_installed(survey, :hall_ridge) == 1951
    and year_installed(survey, :parlor_sill) == 1800
}
