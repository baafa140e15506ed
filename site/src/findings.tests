import ./example

// Dates timbers of the example house, in this order.
fn after(sites: [Site]) -> Survey {
  var survey = Survey(example.kept())
  for site in sites { expect survey.pin(site, survey.house.timber(site).cut) }
  survey
}

test "one timber isn't enough to date a room, and two from one winter are" {
  expect verdict(after([:hall_ridge, :dairy_sill]), :dairy) is none
  survey = after([:hall_ridge, :dairy_sill, :dairy_joist])
  expect years_built(survey, :dairy) == Years.only(1900) and verdict(survey, :dairy) == :added
  expect role(survey, :dairy_sill) == :original and role(survey, :dairy_purlin) is none
}

test "two timbers that disagree leave their room undecided" {
  survey = after([:hall_ridge, :dairy_sill, :loom_joist, :hall_purlin])
  expect verdict(survey, :hall) is none and role(survey, :hall_ridge) is none
}

test "timbers from one winter in different rooms don't date either" {
  survey = after([:hall_ridge, :dairy_sill, :loom_joist, :hall_purlin, :parlor_ridge])
  expect years_built(survey, :hall) is none and years_built(survey, :parlor) is none
}

test "a finished survey finds the additions, the repair and the reused sill" {
  survey = example.all_pinned(example.kept())
  expect Room.all.map(room => verdict(survey, room)) == [:added, :older, :as_told, :as_told, :added]
  expect Site.all.filter(site => role(survey, site) == :repair) == [:hall_ridge]
  expect Site.all.filter(site => role(survey, site) == :reused) == [:parlor_sill]
  expect years_installed(survey, :hall_ridge) == Years.only(1951)
    and years_installed(survey, :parlor_sill) == Years.only(1800)
}

test "a worn room has no findings until it's judged, though its timbers have their spans" {
  var survey = example.all_pinned(example.worn())
  survey.answer(:hall, :as_told)
  expect Room.all.all(room => years_built(survey, room) is none and verdict(survey, room) is none)
  expect Site.all.all(site => role(survey, site) is none and years_installed(survey, site) is none)
  expect years_cut(survey, :hall_ridge)?.words() == "1795 to 1820"

  survey.answer(:hall, :cant_tell)
  expect years_built(survey, :hall)?.words() == "1799 to 1821"
  expect verdict(survey, :hall) == :cant_tell and verdict(survey, :parlor) is none
  expect Room.hall.sites().map(site => role(survey, site)) == [:repair, :original, :original]

  survey.answer(:parlor, :as_told)
  expect Room.parlor.sites().map(site => role(survey, site)) == [:original, :original, none]
}
