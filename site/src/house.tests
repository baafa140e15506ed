import ./example

fn with_timber(site: Site, take timber: Timber) -> Draft {
  var draft = example.draft()
  draft.history.timbers[Int(site)] = timber
  draft
}

test "a sound house is kept" {
  expect House.keep(example.draft()).timber(:hall_ridge).cut == 1950
}

test "a timber has to overlap a younger one by forty rings" {
  // The kitchen's timbers go back to 1660, so the fortieth year that they have is 1699.
  var draft = with_timber(:parlor_sill, example.timber(1730, 1800))
  expect is_linked(draft.oak, draft.history, :parlor_sill)
  for (cut, is_reached) in [(1699, true), (1698, false)] {
    short = Timber.of(List.filled(40, Width(50)), cut, 1800) else panic("it was refused")
    draft.history.timbers[Int(Site.parlor_sill)] = short
    expect is_linked(draft.oak, draft.history, :parlor_sill) == is_reached
  }

  expect House.keep(draft) fails Flaw.out_of_reach
}

test "a house is refused if the oak is too young to reach any timber" {
  var draft = example.draft()
  draft.oak.truncate(115)
  expect House.keep(draft) fails Flaw.out_of_reach
}

test "a house is refused if a timber's rings belong to other years" {
  impostor = Timber.of(example.timber(1880, 1881).rings, 1730, 1800) else panic("it was refused")
  expect House.keep(with_timber(:parlor_sill, impostor)) fails Flaw.ambiguous
}

test "a house is refused if no two of a room's timbers share a year" {
  expect House.keep(with_timber(:hall_purlin, example.timber(1770, 1800))) fails Flaw.unreadable
}

test "a house is refused if a pair of repairs would pass for the room's own timbers" {
  expect House.keep(with_timber(:hall_purlin, example.timber(1950, 1951))) fails Flaw.unreadable
}

test "a house is refused if a timber went in before there was a room for it" {
  expect House.keep(with_timber(:parlor_sill, example.timber(1730, 1731))) fails Flaw.unreadable
}
