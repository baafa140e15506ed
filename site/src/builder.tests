import codec
import sha256 { Sha256 }
import ./readings

test "a number always gives the same house, and the next gives another" {
  expect build(5) == build(5)
  expect build(5).oak != build(6).oak
}

// All that a visitor can see of a house, or can have saved about it.
fn description(house: House) -> Text {
  var text = "{house.family} {house.legend}, oak {numbers(house.oak)}\n"
  for room in Room.all { text.add("{room.name} {house.history.year_built(room)}\n") }
  for site in Site.all {
    timber = house.timber(site)
    text.add("{site.name} {timber.cut} {timber.installed}: {numbers(timber.rings)}\n")
  }

  text
}

fn numbers(widths: [rings.Width]) -> Text { widths.map(width => "{width}").join(" ") }

// A save holds only a house's number and its dates, so if this fails, people will lose their
// progress. Undo the change to the builder, the weather or `House.keep`, and don't update the hash.
test "every number gives the house that it has given since the page came out" {
  set_time_limit(3m)
  var hash = Sha256()
  for number in 1..=999 { hash.add(description(build(number))) }
  expect codec.hex(hash.digest())
    == "92058b93be1b0218b4fe0d2b8f01c16158d3616fbbf05e39adfaea0c01488ae0"
}

test "every house has some truth in its legend, an addition, two repairs and two reused timbers" {
  set_time_limit(3m)
  for number in 1..=house_count {
    house = build(number)
    history = house.history
    expect history.built.has(house.legend) and history.built.any(year => year > house.legend)
    expect Site.all.count(site => house.timber(site).installed > history.year_built(site.room)) == 2
    expect history.timbers.count(timber => timber.installed > timber.cut + 1) == 2
  }
}

test "no room goes up apart from the rest of the house" {
  for story in stories {
    for phase in Phase.all {
      standing = Room.all.filter(room => Int(story[Int(room)]) <= Int(phase)).map(room => Int(room))
      for at in 1..standing.size { expect standing[at] == standing[at - 1] + 1 }
    }
  }
}

// Returns how many drafts it takes to get this house.
fn drafts_needed(number: HouseNumber) -> Int {
  var rng = random.new(number), count = 1
  loop {
    _ = House.keep(draft(edit rng, number)) catch _ {
      count += 1
      continue
    }

    return count
  }
}

test "every house that the page offers is found within sixty drafts" {
  set_time_limit(3m)
  offset = each(0, 1000)
  for number in 1..=house_count { expect drafts_needed(offset + number) <= 60 }
}

// Saved answers depend on the sapwood too. As above, don't update the hash.
test "every worn number gives the house that it has given since those came out" {
  set_time_limit(3m)
  var hash = Sha256()
  for number in 1001..=1999 {
    house = build(number)
    hash.add(description(house))
    for timber in house.history.timbers { hash.add("{timber.last_year} {timber.sapwood else 0}\n") }
  }

  expect codec.hex(hash.digest())
    == "f7eda5bedf8b0a5e130c3ee1e373969ab139d02cd2191c57130f34ced7a57760"
}

test "every worn house is worth judging, and each answer is right for a tenth of their rooms" {
  set_time_limit(3m)
  var answers = List<readings.Verdict>()
  for number in 1001..=1999 {
    house = build(number)
    bare = house.history.timbers.filter(timber => timber.last_year < timber.cut)
    expect house.is_worn and bare.size >= 8
    expect 0 < bare.count(timber => timber.sapwood == 0) < bare.size
    right = Room.all.map(room => house.right_answer(room))
    expect right.count(answer => answer == :cant_tell) <= 2
    answers.extend(right)
  }

  for answer in [readings.Verdict.older, :added, :as_told, :cant_tell] {
    expect answers.count(it => it == answer) * 10 >= answers.size
  }
}

test "a worn house has its own weather and history" {
  for number in 1..=20 {
    (easier, harder) = (build(number), build(number + 1000))
    expect rings.compare(easier.oak, harder.oak, 0).is_chance()
    expect easier.history.built != harder.history.built
  }
}

test next {
  1    => 2
  999  => 1
  1001 => 1002
  1999 => 1001
}
