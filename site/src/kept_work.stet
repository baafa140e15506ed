// Proofs that she keeps her work as she pins a timber, takes it back and pins it again. Each starts
// from what that change claims in progress.stet, and says how the house then reopens.
part of reopening

// Whatever was saved before, even if it's wrong, a match that she pins is kept. It costs her no
// other date, and gives her none that she didn't find.
pub proof fn a_match_is_kept(
  saved: Progress,
  added: Progress,
  number: HouseNumber,
  house: House,
  pin: Pin,
  before: Survey,
  after: Survey,
) {
  require added.pins_of(number) == saved.pins_of(number) + [pin]
  require identical(before, reopen(saved, number, house))
  require identical(after, reopen(added, number, house))

  claim if before.fit(pin.site, pin.year).is_match() { after.dates.get(pin.site) == pin.year }
  claim every site, year in before.dates { after.dates.get(site) == year }
  claim every site, _ in after.dates {
    site == pin.site or is_saved(house, saved.pins_of(number), site)
  }

  prove every site: Site {
    is_saved(house, added.pins_of(number), site)
      == (is_saved(house, saved.pins_of(number), site)
        or (site == pin.site and pin.year == house.timber(site).last_year))
  }

  prove every site: Site {
    if before.dates.has(site) { after.dates.has(site) }
  } by {
    survey.catches_up(before, after, site)
  }

  survey.catches_up(before, after, pin.site)
}

// What she sees once a pin is taken back, whatever else the save has in it.
pub proof fn the_rest_is_kept(
  saved: Progress,
  taken: Progress,
  number: HouseNumber,
  house: House,
  site: Site,
  before: Survey,
  after: Survey,
) {
  require taken.pins_of(number) == saved.pins_of(number).filter(pin => pin.site != site)
  require taken.answers_of(number) == saved.answers_of(number).filter(it => it.room != site.room)
  require identical(before, reopen(saved, number, house))
  require identical(after, reopen(taken, number, house))

  // The timber is undated, and she can date it again at once.
  claim not after.dates.has(site)
  claim if before.dates.has(site) { after.is_ready(site) }
  claim every other, _ in after.dates { before.dates.has(other) }

  // Any other date stays if the chain still reaches it, and is otherwise set aside.
  claim every other, _ in before.dates {
    other == site
      or after.dates.has(other)
      or (not after.is_ready(other) and set_aside(taken, number, after).has(other))
  }

  // A room keeps its answer just if it's still all pinned.
  claim every room: Room {
    after.judged.has(room) == (before.judged.has(room) and after.has_question(room))
  }

  prove every other: Site {
    is_saved(house, taken.pins_of(number), other)
      == (other != site and is_saved(house, saved.pins_of(number), other))
  }

  // If the chain didn't reach it, she'd have passed over no timber, and so would have dated it.
  if not after.is_ready(site) { survey.catches_up(before, after, site) }
  prove every other: Site {
    if after.dates.has(other) { before.dates.has(other) }
  } by {
    survey.catches_up(after, before, other)
  }

  only_one_room_is_forgotten(house, saved.answers_of(number), taken.answers_of(number), site.room)
  prove every room: Room {
    if after.has_question(room) { before.has_question(room) }
  }
}

// Pinning it again brings back just the dates that she had, and every answer but its own room's.
pub proof fn pinning_again_restores(
  saved: Progress,
  redone: Progress,
  number: HouseNumber,
  house: House,
  pin: Pin,
  before: Survey,
  after: Survey,
) {
  require redone.pins_of(number) == saved.pins_of(number).filter(it => it.site != pin.site) + [pin]
  require redone.answers_of(number)
    == saved.answers_of(number).filter(it => it.room != pin.site.room)
  require identical(before, reopen(saved, number, house))
  require identical(after, reopen(redone, number, house))
  require before.dates.get(pin.site) == pin.year

  claim every site: Site { after.dates.get(site) == before.dates.get(site) }
  claim every room: Room {
    after.judged.has(room) == (before.judged.has(room) and room != pin.site.room)
  }

  prove every site: Site {
    is_saved(house, redone.pins_of(number), site) == is_saved(house, saved.pins_of(number), site)
  }

  prove every site: Site { after.dates.has(site) == before.dates.has(site) } by {
    survey.catches_up(before, after, site)
    survey.catches_up(after, before, site)
  }

  only_one_room_is_forgotten(
    house,
    saved.answers_of(number),
    redone.answers_of(number),
    pin.site.room,
  )
}

proof fn only_one_room_is_forgotten(
  house: House,
  given: [Answer],
  kept: [Answer],
  forgotten: Room,
) {
  require kept == given.filter(it => it.room != forgotten)
  claim every room: Room {
    is_answered(house, kept, room) == (room != forgotten and is_answered(house, given, room))
  }
}
