import ./example
import ./progress { SavedVerdict }

test "a sound save reopens with the very chain that she made, in whatever order" (
  number: HouseNumber,
  choices: [u8],
) {
  set_time_limit(2m)
  var survey = Survey(builder.build(number)), progress = Progress {}
  for choice in choices.first_items(Site.all.size) {
    ready = Site.all.filter(site => survey.is_ready(site))
    site = ready[Int(choice) % ready.size]
    year = survey.house.timber(site).last_year
    expect survey.pin(site, year)
    progress.add_pin(number, Pin { site, year })
    expect reopen(progress, number, survey.house) == survey
  }
}

const right = Answer { room: :dairy, verdict: :added }
const last_pin = Pin { site: :dairy_joist, year: 1870 }

// The worn example, saved as house 1001 with two of the dairy's timbers pinned.
fn dairy_begun() -> Progress {
  var progress = Progress {}
  for (site, year) in [(Site.hall_purlin, 1950), (:dairy_purlin, 1899), (:dairy_sill, 1890)] {
    progress.add_pin(1001, Pin { site, year })
  }

  progress
}

fn rooms_judged(progress: Progress) -> Size { reopen(progress, 1001, example.worn()).judged.size }

test "a saved answer counts only if it's right, and is this house's" {
  var progress = dairy_begun()
  progress.add_pin(1001, last_pin)
  for verdict in [SavedVerdict.unknown, :older] {
    progress.add_answer(1001, Answer { room: :dairy, verdict })
  }

  progress.add_answer(1002, right)
  expect rooms_judged(progress) == 0
  progress.add_answer(1001, right)
  progress.add_pin(1001, Pin { site: :loom_joist, year: 1829 })
  expect rooms_judged(progress) == 1
}

test "an answer for a room that isn't all pinned is ignored, and she's asked once it is" {
  var progress = dairy_begun()
  progress.add_answer(1001, right)
  expect rooms_judged(progress) == 0
  progress.add_pin(1001, last_pin)
  expect rooms_judged(progress) == 0
}

// The pinned timbers that the oak leads to, forty years of overlap at a time, by calendar years.
fn linked_to_oak(house: House, pinned: Set<Site>) -> Set<Site> {
  var linked = Set<Site>(), first_year = 2027 - house.oak.size
  for site in Site.all.sorted_by(site => -house.timber(site).last_year) {
    timber = house.timber(site)
    if not pinned.has(site) or timber.last_year - first_year + 1 < 40 { continue }
    linked.add(site)
    first_year = min(first_year, timber.last_year - timber.rings.size + 1)
  }

  linked
}

// Pins the youngest timber or answers a question, and says whether there was one.
fn work_on(edit progress: Progress, number: HouseNumber, house: House) -> Bool {
  survey = reopen(progress, number, house)
  if survey.next_question() is some(room) {
    progress.add_answer(number, Answer(room, house.right_answer(room)))
    return true
  }

  site = survey.next_timber() else return false
  progress.add_pin(number, Pin { site, year: house.timber(site).last_year })
  true
}

test "whatever she pins, answers and takes back, the rest of her work is kept and she can finish" (
  number: HouseNumber,
  steps: [(Site, Bool)],
) {
  set_time_limit(2m)
  house = builder.build(number)
  var progress = Progress {}
  while work_on(edit progress, number, house) {}
  var pinned = Set.of(Site.all), answered = Set.of(Room.all.filter(_ => house.is_worn))
  for (site, answers) in steps.first_items(30) {
    before = reopen(progress, number, house)
    if answers and before.awaits_answer(site.room) {
      progress.add_answer(number, Answer(site.room, house.right_answer(site.room)))
      answered.add(site.room)
    } else if before.dates.has(site) {
      progress.take_back(number, site)
      pinned.swap_remove(site)
      answered.swap_remove(site.room)
      expect reopen(progress, number, house).is_ready(site)
    } else if before.is_ready(site) {
      progress.add_pin(number, Pin { site, year: house.timber(site).last_year })
      pinned.add(site)
    }

    (after, linked) = (reopen(progress, number, house), linked_to_oak(house, pinned))
    expect Set.of(after.dates.keys()) == linked
    for room in Room.all {
      expect after.judged.has(room)
        == (answered.has(room) and room.sites().all(it => linked.has(it)))
    }
  }

  // She has only to do again what she took back.
  var steps_left = 15 - pinned.size + (if house.is_worn { 5 - answered.size } else { 0 })
  while work_on(edit progress, number, house) { steps_left -= 1 }
  expect steps_left == 0 and reopen(progress, number, house).is_finished()
}

test "a date is set aside only if it's true, and the chain doesn't reach it" {
  var progress = Progress {}
  for (site, year) in [(Site.dairy_sill, 1899), (:dairy_sill, 1899), (:dairy_joist, 1898)] {
    progress.add_pin(1, Pin { site, year })
  }

  expect set_aside(progress, 1, reopen(progress, 1, example.kept())) == [:dairy_sill]
  progress.add_pin(1, Pin { site: :hall_ridge, year: 1950 })
  expect set_aside(progress, 1, reopen(progress, 1, example.kept())) == []
}
