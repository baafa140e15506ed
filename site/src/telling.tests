import ./builder
import ./chronicle
import ./clues
import ./example
import ./rings

test "a room that can't be told has its reason, and so has one with no odd timber" {
  var draft = example.worn_draft()
  draft.history.timbers[Int(Site.parlor_purlin)] = example.worn_timber(1797, 16, 1803, 1804)
  survey = example.all_judged(House.keep(draft))
  expect reason(survey, :hall)
    == "The purlin only fits as a repair, so the other two share an earlier winter, which dates the hall to 1799–1821, and 1804 is just one year of those."
  expect reason(survey, :parlor)
    == "None can be a repair, so all three share a winter, which dates the parlor to 1804, as the family says."
}

test "a worn timber is given a role only if no other reading fits" {
  survey = example.all_judged(example.worn())
  for (site, label, words) in [
    (Site.hall_purlin, "Repair", "It's a repair, since no other reading of the hall fits."),
    (:hall_ridge, "Original", "It's original, since no other reading of the hall fits."),
    (:loom_plate, "Reused wood", "Its empty mortise shows that it was reused."),
    (:parlor_purlin, "Dated", "The evidence can't say whether it went in with the parlor."),
  ] {
    expect role_label(survey, site) == label and about_timber(survey, site) == words
  }
}

fn all_that_is_said(survey: Survey) -> List<Text> {
  of_rooms = Room.all.map(room => {
    "{about_room(survey, room)} {room_tone(survey, room).name} {reason(survey, room) else ""}"
  })

  of_timbers = Site.all.flat_map(site => [
    about_rings(survey.house.timber(site)),
    about_timber(survey, site),
    "{timber_tone(survey, site).name} {clues.starting_year(survey, site)}",
  ])
  story = chronicle.events(survey).map(event => "{event.year} {event.text}")
  of_rooms + of_timbers + story + [chronicle.headline(survey), chronicle.summary(survey)]
}

test "houses that look alike are told alike, whatever really happened in them" {
  var twin = example.worn_draft()

  // The hall's year changes, the parlor's purlin becomes a repair, and the joist is cut later.
  built = rings.Year(each(1799, 1810, 1821))
  twin.history.built[Int(Room.hall)] = built
  twin.history.timbers[Int(Site.hall_ridge)] = example.worn_timber(1794, 15, built - 1, built)
  twin.history.timbers[Int(Site.hall_girder)] = example.worn_timber(1797, 8, built - 1, built)
  twin.history.timbers[Int(Site.parlor_purlin)] = example.worn_timber(1797, 15, 1823, 1804)
  twin.history.timbers[Int(Site.kitchen_joist)] = example.worn_timber(1739, 20, 1759, 1799)
  expect all_that_is_said(example.all_judged(House.keep(twin)))
    == all_that_is_said(example.all_judged(example.worn()))
}

test "every worn house can be finished, and has something to say of each room" {
  set_time_limit(4m)
  for number in 1001..=1999 {
    survey = example.all_judged(builder.build(number))
    expect survey.is_finished() and Room.all.all(room => reason(survey, room) is not none)
    expect chronicle.events(survey).all(event => survey.first_year() <= event.year <= 2026)
  }
}
