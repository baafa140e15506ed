import ./builder
import ./example
import ./timber

type HouseWithBark = Int where 1 <= it <= 999

test "a finished house's story has each room, repair and reused timber in its true year" (
  number: HouseWithBark,
) {
  var survey = Survey(builder.build(number))
  while survey.next_timber() is some(site) {
    expect survey.pin(site, survey.house.timber(site).cut)
  }

  story = events(survey)
  history = survey.house.history
  for room in Room.all {
    raisings =
      story.filter(it => it.text.contains(" up") and it.text.contains(room.label.lower_ascii()))
    expect raisings.map(it => it.year) == [history.year_built(room)]
  }

  for site in Site.all {
    (timber, part) = (history.timber(site), site.label().lower_ascii())
    replaced = story.filter(it => it.text == "The {part} is replaced.").map(it => it.year)
    reused = story.filter(it => it.text.ends_with("it will be the {part}.")).map(it => it.year)
    expect replaced
      == if timber.installed > history.year_built(site.room) { [timber.installed] } else { [] }
    expect reused == if timber.installed > timber.cut + 1 { [timber.cut] } else { [] }
  }
}

test "a worn house's story says by when, wherever the year isn't known" {
  expect events(example.all_judged(example.worn())).map(it => "{it.year} {it.text}") == [
    "1760 A tree is cut for some other building by 1760. One day it will be the kitchen joist.",
    "1780 A tree is cut for some other building. One day it will be the loom room wall plate.",
    "1803 The kitchen goes up by 1803, with its purlin, ridge beam and joist.",
    "1804 The parlor goes up, in the summer that the family remembers.",
    "1821 The hall goes up by 1821, with its ridge beam and girder.",
    "1824 The parlor purlin goes in by 1824.",
    "1856 The loom room goes up by 1856, with its purlin, joist and wall plate.",
    "1900 The dairy goes up.",
    "1951 The hall purlin is replaced.",
    "2026 The dairy joist goes in by 2026.",
  ]
}

test "a worn room or timber is shown from the last year in which it could have gone in" {
  survey = example.all_judged(example.worn())
  expect is_standing(survey, :hall, 1821) and not is_standing(survey, :hall, 1820)
  for (site, year) in [
    (Site.hall_ridge, 1821), (:hall_girder, 1821), (:hall_purlin, 1951),
    (:parlor_sill, 1804), (:parlor_ridge, 1804), (:parlor_purlin, 1824),
  ] {
    expect is_in_place(survey, site, year) and not is_in_place(survey, site, year - 1)
  }
}

fn judged_with(site: Site, take replacement: timber.Timber) -> Survey {
  var draft = example.worn_draft()
  draft.history.timbers[Int(site)] = replacement
  example.all_judged(house.House.keep(draft))
}

test "a timber that's too early to be a repair is shown with its room" {
  survey = judged_with(:parlor_purlin, example.worn_timber(1797, 16, 1803, 1804))
  expect findings.years_cut(survey, :parlor_purlin)?.words() == "1798 to 1822"
  expect is_in_place(survey, :parlor_purlin, 1804) and not is_in_place(survey, :parlor_purlin, 1803)
}

test "a reused timber's tree is cut before its room goes up, though its span runs on" {
  survey = judged_with(:loom_plate, example.worn_timber(1780, 0, 1800, 1841))
  expect findings.years_cut(survey, :loom_plate)?.words() == "1790 to 1879"
  expect events(survey).filter(it => it.text.contains("wall plate")).map(it => it.year)
    == [1854, 1856]
}

test "the verdict names the rooms that can't be told" {
  survey = example.all_judged(example.worn())
  expect headline(survey) == "The Tests are proved right about 1 room of 5"
  expect summary(survey)
    == "The parlor did go up in 1804. The kitchen already stood. The dairy and loom room came later. The hall can't be told either way."
}
