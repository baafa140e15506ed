import ./example

fn with_timber(site: Site, take timber: Timber) -> Draft {
  var draft = example.draft()
  draft.history.timbers[Int(site)] = timber
  draft
}

test "a sound house is kept" {
  expect House.keep(example.draft()).timber(:hall_ridge).cut == 1950
}

test "a timber has to overlap a younger one by forty rings" {
  // The kitchen's timbers go back to 1660, so the fortieth year that they have is 1699.
  var draft = with_timber(:parlor_sill, example.timber(1730, 1800))
  expect is_linked(draft.oak, draft.history, :parlor_sill)
  for (cut, is_reached) in [(1699, true), (1698, false)] {
    short = Timber.of(List.filled(40, Width(50)), cut, 1800) else panic("it was refused")
    draft.history.timbers[Int(Site.parlor_sill)] = short
    expect is_linked(draft.oak, draft.history, :parlor_sill) == is_reached
  }

  expect House.keep(draft) fails Flaw.out_of_reach
}

test "a house is refused if the oak is too young to reach any timber" {
  var draft = example.draft()
  draft.oak.truncate(115)
  expect House.keep(draft) fails Flaw.out_of_reach
}

test "a house is refused if a timber's rings belong to other years" {
  impostor = Timber.of(example.timber(1880, 1881).rings, 1730, 1800) else panic("it was refused")
  expect House.keep(with_timber(:parlor_sill, impostor)) fails Flaw.ambiguous
}

test "a house is refused if no two of a room's timbers share a year" {
  expect House.keep(with_timber(:hall_purlin, example.timber(1770, 1800))) fails Flaw.unreadable
}

test "a house is refused if a pair of repairs would pass for the room's own timbers" {
  expect House.keep(with_timber(:hall_purlin, example.timber(1950, 1951))) fails Flaw.unreadable
}

test "a house is refused if a timber went in before there was a room for it" {
  expect House.keep(with_timber(:parlor_sill, example.timber(1730, 1731))) fails Flaw.unreadable
}

fn worn_with(changes: [(Site, Timber)]) -> Draft {
  var draft = example.worn_draft()
  for (site, timber) in changes { draft.history.timbers[Int(site)] = timber }
  draft
}

test "a worn room's right answer goes by its span, whatever really happened" {
  house = example.worn()
  expect Room.all.map(room => house.history.span(room).words())
    == ["1900", "1793 to 1803", "1799 to 1821", "1804", "1831 to 1856"]
  expect Room.all.map(room => house.right_answer(room))
    == [:added, :older, :cant_tell, :as_told, :added]
}

test "a worn house may have two rooms that can't be told, and no more" {
  kitchen = (Site.kitchen_purlin, example.worn_timber(1771, 9, 1798, 1799))
  house = House.keep(worn_with([kitchen]))
  expect house.history.span(:kitchen).words() == "1793 to 1804"
  expect house.right_answer(:kitchen) == :cant_tell
  parlor = (Site.parlor_sill, example.worn_timber(1794, 15, 1803, 1804))
  expect House.keep(worn_with([kitchen, parlor])) fails Flaw.too_vague
}

test "a worn house's repair was cut at least twenty years after its room's own timbers" {
  expect House.keep(worn_with([
    (:parlor_purlin, example.worn_timber(1797, 15, 1823, 1804)),
  ])).is_worn
  expect House.keep(worn_with([
    (:parlor_purlin, example.worn_timber(1797, 15, 1822, 1804)),
  ])) fails Flaw.unreadable
}

fn with_bark_on(sites: [Site]) -> Draft {
  timbers = example.worn_draft().history
  worn_with(sites.map(site => {
    timber = timbers.timber(site)
    (site, example.worn_timber(timber.cut, 20, timber.cut, timber.installed))
  }))
}

test "a worn house has eight timbers without bark, and one of them without sapwood" {
  three: List<Site> = [:dairy_sill, :hall_ridge, :hall_girder]
  expect House.keep(with_bark_on(three)).history.timbers.count(it => not it.has_bark()) == 8
  expect House.keep(with_bark_on(three + [:parlor_ridge])) fails Flaw.barely_worn
  expect House.keep(with_bark_on([:dairy_joist, :loom_purlin])) fails Flaw.barely_worn
}

test "only a worn house has worn timbers" {
  expect House.keep(Draft { ..example.worn_draft(), is_worn: false }) fails Flaw.unreadable
}
