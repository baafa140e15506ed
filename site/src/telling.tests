import ./builder
import ./chronicle
import ./clues
import ./evidence { Evidence }
import ./example
import ./rings

test "a room that can't be told has its reason, and so has one with no odd timber" {
  var draft = example.worn_draft()
  draft.history.timbers[Int(Site.parlor_purlin)] = example.worn_timber(1797, 16, 1803, 1804)
  survey = example.all_judged(House.keep(draft))
  expect reason(survey, :hall)
    == "The purlin only fits as a repair, so the other two share an earlier winter, which dates the hall to 1799–1821, and 1804 is just one year of those."
  expect reason(survey, :parlor)
    == "None can be a repair, so all three share a winter, which dates the parlor to 1804, as the family says."
}

test "a year that's ruled out isn't left open, and the family is wrong about that room" {
  survey = example.all_judged(builder.build(1513))
  expect reason(survey, :hall)
    == "The purlin may be a repair, but at least two share a winter, which dates the hall to 1756–1790. The family's 1772 doesn't fit: only 1756 to 1770 and 1782 to 1790 do."
  expect chronicle.headline(survey) == "The Garricks are right about 1 room of 5"
  expect chronicle.summary(survey)
    == "The kitchen did go up in 1772. The parlor already stood. The dairy and loom room came later. The hall didn't go up in 1772, but could be older or later."
}

test "one room can rule out the family's year while another leaves it open" {
  survey = example.all_judged(builder.build(1962))
  expect reason(survey, :hall)
    == "The purlin may be a repair, but at least two share a winter, which dates the hall to 1768–1786. The family's 1779 doesn't fit: only 1768 to 1770 and 1786 do."
  expect reason(survey, :dairy)
    == "The purlin only fits as a repair, so the other two share an earlier winter, which dates the dairy to 1778–1780, and 1779 is just one year of those."
  expect chronicle.headline(survey) == "The Loveridges are proved right about 0 rooms of 5"
  expect chronicle.summary(survey)
    == "The kitchen already stood. The parlor and loom room came later. The hall didn't go up in 1779, but could be older or later. The dairy can't be told either way."
}

test "a worn timber is given a role only if no other reading fits" {
  survey = example.all_judged(example.worn())
  for (site, label, words) in [
    (Site.hall_purlin, "Repair", "It's a repair, since no other reading of the hall fits."),
    (:hall_ridge, "Original", "It's original, since no other reading of the hall fits."),
    (:loom_plate, "Reused wood", "Its empty mortise shows that it was reused."),
    (:parlor_purlin, "Dated", "The evidence can't say whether it went in with the parlor."),
  ] {
    expect role_label(survey, site) == label and about_timber(survey, site) == words
  }
}

fn all_that_is_said(survey: Survey) -> List<Text> {
  of_rooms = Room.all.map(room => {
    "{about_room(survey, room)} {room_tone(survey, room).name} {reason(survey, room) else ""}"
  })

  of_timbers = Site.all.flat_map(site => [
    about_rings(survey.house.timber(site)),
    about_timber(survey, site),
    "{timber_tone(survey, site).name} {clues.starting_year(survey, site)}",
  ])
  story = chronicle.events(survey).map(event => "{event.year} {event.text}")
  of_rooms + of_timbers + story + [chronicle.headline(survey), chronicle.summary(survey)]
}

test "houses that look alike are told alike, whatever really happened in them" {
  var twin = example.worn_draft()

  // The hall's year changes, the parlor's purlin becomes a repair, and the joist is cut later.
  built = rings.Year(each(1799, 1810, 1821))
  twin.history.built[Int(Room.hall)] = built
  twin.history.timbers[Int(Site.hall_ridge)] = example.worn_timber(1794, 15, built - 1, built)
  twin.history.timbers[Int(Site.hall_girder)] = example.worn_timber(1797, 8, built - 1, built)
  twin.history.timbers[Int(Site.parlor_purlin)] = example.worn_timber(1797, 15, 1823, 1804)
  twin.history.timbers[Int(Site.kitchen_joist)] = example.worn_timber(1739, 20, 1759, 1799)
  expect all_that_is_said(example.all_judged(House.keep(twin)))
    == all_that_is_said(example.all_judged(example.worn()))
}

test "every worn house can be finished, and has something to say of each room" {
  set_time_limit(4m)
  for number in 1001..=1999 {
    survey = example.all_judged(builder.build(number))
    expect survey.is_finished() and Room.all.all(room => reason(survey, room) is not none)
    expect chronicle.events(survey).all(event => survey.first_year() <= event.year <= 2026)
  }
}

// The years that words such as "1768 to 1770 and 1786" take in.
fn years_named(words: Str) -> List<Int> {
  var named = List<Int>(), is_end = false
  for word in words.replace(",", "").words() {
    if word.to_int() is some(year) {
      from = if is_end { named[named.size - 1] + 1 } else { year }
      for each_year in from..=year { named.push(each_year) }
    }

    is_end = word == "to"
  }

  named
}

// What the verdict says of a room, after the names.
fn verdict_on(survey: Survey, room: Room) -> Text {
  sentences = chronicle.summary(survey).split('.').list()
  naming = sentences.filter(it => it.contains(room.label.lower_ascii()))
  expect naming.size == 1
  naming[0]
}

test "in every worn house, the words leave the family's year open just where some reading has it" {
  set_time_limit(4m)
  for number in 1001..=1999 {
    survey = example.all_judged(builder.build(number))
    legend: Int = survey.house.legend
    var is_any_open = false
    for room in Room.all {
      timbers = room.sites().map(site => Evidence.of(survey.house.timber(site)))
      summers = readings.summers_of_every_reading(timbers)
      is_open = summers.has(legend) and summers.size > 1
      is_in_gap = not summers.has(legend)
        and summers.any(it => it < legend)
        and summers.any(it => it > legend)
      (why, verdict) = (reason(survey, room) else panic("no reason"), verdict_on(survey, room))
      expect why.contains("{legend} is just one year of those") == is_open
      expect verdict.ends_with("can't be told either way") == is_open
      expect verdict.ends_with("didn't go up in {legend}, but could be older or later") == is_in_gap
      expect why.cut_text("{legend} doesn't fit").1.map(rest => years_named(rest))
        == if is_in_gap { some(summers.keys().sorted()) } else { none }
      is_any_open = is_any_open or is_open
    }

    expect chronicle.headline(survey).contains("proved right") == is_any_open
  }
}
