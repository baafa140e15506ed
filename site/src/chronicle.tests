import ./builder { HouseNumber }

test "a finished house's story has each room, repair and reused timber in its true year" (
  number: HouseNumber,
) {
  var survey = Survey(builder.build(number))
  while survey.next_timber() is some(site) {
    expect survey.pin(site, survey.house.timber(site).cut)
  }

  story = events(survey)
  history = survey.house.history
  for room in Room.all {
    raisings =
      story.filter(it => it.text.contains(" up") and it.text.contains(room.label.lower_ascii()))
    expect raisings.map(it => it.year) == [history.year_built(room)]
  }

  for site in Site.all {
    (timber, part) = (history.timber(site), site.label().lower_ascii())
    replaced = story.filter(it => it.text == "The {part} is replaced.").map(it => it.year)
    reused = story.filter(it => it.text.ends_with("it will be the {part}.")).map(it => it.year)
    expect replaced
      == if timber.installed > history.year_built(site.room) { [timber.installed] } else { [] }
    expect reused == if timber.installed > timber.cut + 1 { [timber.cut] } else { [] }
  }
}
