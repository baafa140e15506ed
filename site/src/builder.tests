test "a number always gives the same house, and the next gives another" {
  expect build(5) == build(5)
  expect build(5).oak != build(6).oak
}

test "every house has some truth in its legend, an addition, two repairs and two reused timbers" {
  number = HouseNumber(each(1, 2, 3, 4, 5, 6, 7, 8, 500, house_count))
  house = build(number)
  history = house.history
  expect history.built.has(house.legend) and history.built.any(year => year > house.legend)
  expect Site.all.count(site => house.timber(site).installed > history.year_built(site.room)) == 2
  expect history.timbers.count(timber => timber.installed > timber.cut + 1) == 2
}

test "no room goes up apart from the rest of the house" {
  for story in stories {
    for phase in Phase.all {
      standing = Room.all.filter(room => Int(story[Int(room)]) <= Int(phase)).map(room => Int(room))
      for at in 1..standing.size { expect standing[at] == standing[at - 1] + 1 }
    }
  }
}

// Returns how many drafts it takes to get this house.
fn drafts_needed(number: HouseNumber) -> Int {
  var rng = random.new(number), count = 1
  loop {
    _ = House.keep(draft(edit rng, number)) catch _ {
      count += 1
      continue
    }

    return count
  }
}

test "every house that the page offers is found within sixty drafts" {
  set_time_limit(3m)
  for number in 1..=house_count { expect drafts_needed(number) <= 60 }
}
