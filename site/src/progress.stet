// What's kept in the browser between visits.
import json { Json, RawJson }
import ./builder { HouseNumber }
import ./house { House }
import ./layout { Room, Site }
import ./readings { Verdict }
import ./rings { Year }
import ./survey { Survey }

pub data Pin { site: Site, year: Year }
pub data Answer { room: Room, verdict: SavedVerdict }

// A save may say "unknown", which is no verdict. The page adds none, but keeps any that it reads.
pub type SavedVerdict = unknown | older | as_told | added | cant_tell

pub fn Answer.new(room: Room, verdict: Verdict) -> Answer {
  claim result.room == room and result.given() == verdict

  Answer {
    room,
    verdict: match verdict {
      :older => :older
      :as_told => :as_told
      :added => :added
      :cant_tell => :cant_tell
    },
  }
}

pub fn Answer.given(self) -> Verdict? {
  claim @verdict.name == (result?.name else "unknown")

  Verdict.from_name(@verdict.name)
}

// Each house's pins and answers are under its number, in the order that they were made.
pub data Progress {
  last_house: HouseNumber = 1,
  pins: Map<Int, List<Pin>> = Map(),
  // This is left out of the text until she has answered something.
  answers: Map<Int, List<Answer>>? = none,
}

pub Pin is Json
pub Answer is Json
pub Progress is Json

// Every house shares one saved text, so a fault in one part of it mustn't cost her the rest.
pub fn Progress.read(text: Str) -> Progress? { json.try_decode<Progress>(text) else salvage(text) }

// A save whose parts haven't been read yet.
data Parts is Json { last_house: RawJson? = none, pins: List<RawJson>, answers: RawJson? = none }

// Keeps each pin and answer that can be read. It's none if the text has no list of houses at all.
fn salvage(text: Str) -> Progress? {
  parts = try json.try_decode<Parts>(text)
  var progress = Progress {}
  for (number, pin) in items_by_house(parts.pins) {
    progress.add_pin(number, json.try_decode<Pin>(pin.text()) else continue)
  }

  if parts.answers is some(all) and json.try_decode<List<RawJson>>(all.text()) is some(houses) {
    for (number, answer) in items_by_house(houses) {
      progress.add_answer(number, json.try_decode<Answer>(answer.text()) else continue)
    }
  }

  if parts.last_house is some(last) and json.try_decode<HouseNumber>(last.text()) is some(number) {
    progress.last_house = number
  }

  progress
}

fn items_by_house(houses: [RawJson]) -> List<(HouseNumber, RawJson)> {
  houses
    .filter_map(entry => json.try_decode<(HouseNumber, List<RawJson>)>(entry.text()))
    .flat_map(((number, items)) => items.map(item => (number, item)))
}

pub fn Progress.pins_of(self, number: HouseNumber) -> [Pin] { @pins.get(number) else [] }

pub fn Progress.answers_of(self, number: HouseNumber) -> [Answer] {
  if @answers is some(all) { all.get(number) else [] } else { [] }
}

fn Progress.set_answers(edit self, number: HouseNumber, take given: List<Answer>) {
  claim @answers_of(number) == given and identical(self, Progress { ..old self, answers: @answers })
  claim every other: HouseNumber {
    other == number or @answers_of(other) == (old self).answers_of(other)
  }

  var all = @answers.take() else Map()
  if given.is_empty() { all.swap_remove(number) } else { all[number] = given }
  if not all.is_empty() { @answers = all }
}

pub fn Progress.add_answer(edit self, number: HouseNumber, answer: Answer) {
  claim @answers_of(number) == old @answers_of(number) + [answer]
  claim identical(self, Progress { ..old self, answers: @answers })
  claim every other: HouseNumber {
    other == number or @answers_of(other) == (old self).answers_of(other)
  }

  @set_answers(number, @answers_of(number) + [answer])
}

pub fn Progress.add_pin(edit self, number: HouseNumber, pin: Pin) {
  claim @pins_of(number) == old @pins_of(number) + [pin] and @last_house == number
  claim every other: Int {
    other == number or @pins.get(other) == (old @pins).get(other)
  }

  // A room that she's still pinning has yet to be asked about, so an answer for it is stale.
  claim @answers_of(number) == old @answers_of(number).filter(it => it.room != pin.site.room)
  claim every other: HouseNumber {
    other == number or @answers_of(other) == (old self).answers_of(other)
  }

  @last_house = number
  @pins.get_or_insert(number, []).push(pin)
  @set_answers(number, @answers_of(number).filter(it => it.room != pin.site.room))
}

// Forgets one timber's date, and its room's answer. Dates that rest on it stay in the save.
pub fn Progress.take_back(edit self, number: HouseNumber, site: Site) {
  claim @pins_of(number) == old @pins_of(number).filter(pin => pin.site != site)
  claim @answers_of(number) == old @answers_of(number).filter(it => it.room != site.room)
  claim @last_house == old @last_house

  // "No other house's dates or answers change."
  claim every other: Int {
    other == number or @pins.get(other) == (old @pins).get(other)
  }

  claim every other: HouseNumber {
    other == number or @answers_of(other) == (old self).answers_of(other)
  }

  kept = @pins_of(number).filter(pin => pin.site != site)
  if kept.is_empty() { @pins.swap_remove(number) } else { @pins[number] = kept }
  @set_answers(number, @answers_of(number).filter(it => it.room != site.room))
}

pub fn Progress.forget(edit self, number: HouseNumber) {
  claim not @pins.has(number) and @last_house == old @last_house

  // "Other houses keep their dates."
  claim every other: Int {
    other == number or @pins.get(other) == (old @pins).get(other)
  }

  claim @answers_of(number).is_empty()
  claim every other: HouseNumber {
    other == number or @answers_of(other) == (old self).answers_of(other)
  }

  @pins.swap_remove(number)
  @set_answers(number, [])
}

// A house with its saved dates, and then its saved answers.
pub fn Progress.reopen(self, number: HouseNumber, take house: House) -> Survey {
  spec dated = @resume(number, old house)
  claim result.house == house and result.dates == dated.dates and result.chain == dated.chain

  // It has just those of the true saved dates that the chain reaches.
  claim every site: Site {
    if is_saved(house, @pins_of(number), site) {
      not result.is_ready(site)
    } else {
      not result.dates.has(site)
    }
  }

  // An answer counts just if it's right, and its room is all pinned.
  claim every room: Room {
    result.judged.has(room)
      == (result.has_question(room) and is_answered(house, @answers_of(number), room))
  }

  var survey = @resume(number, house)
  for answer in @answers_of(number) {
    invariant survey.house == dated.house
      and survey.dates == dated.dates
      and survey.chain == dated.chain

    if answer.given() is some(verdict) { survey.answer(answer.room, verdict) }
  }

  survey
}

spec fn is_answered(house: House, answers: [Answer], room: Room) -> Bool {
  any answer in answers {
    answer.room == room and answer.given() == house.right_answer(room)
  }
}

// Saved pins are made again, the earliest first. One that the rings don't bear out is passed over,
// and one that the chain doesn't reach waits until it does.
pub fn Progress.resume(self, number: HouseNumber, take house: House) -> Survey {
  claim terminates
  claim result.house == house
  claim every site, _ in result.dates { is_saved(house, @pins_of(number), site) }

  // She's never asked to date a timber whose true date is in the save.
  claim every site: Site {
    not (result.is_ready(site) and is_saved(house, @pins_of(number), site))
  }

  spec pins = @pins_of(number)
  var survey = Survey(house), waiting = @pins_of(number).list()
  while waiting.find_where(pin => can_be_made(survey, pin)) is some(at) {
    invariant every pin in waiting { pins.has(pin) }
    invariant every pin in pins { waiting.has(pin) or survey.dates.has(pin.site) }

    pin = waiting.remove(at)
    _ = survey.pin(pin.site, pin.year)
  }

  survey
}

fn can_be_made(survey: Survey, pin: Pin) -> Bool {
  survey.is_ready(pin.site) and survey.fit(pin.site, pin.year).is_match()
}

spec fn is_saved(house: House, pins: [Pin], site: Site) -> Bool {
  any pin in pins {
    pin.site == site and pin.year == house.timber(site).last_year
  }
}

// The timbers whose true dates are saved, but wait for the chain to reach them.
pub fn Progress.set_aside(self, number: HouseNumber, survey: Survey) -> List<Site> {
  claim every site: Site {
    result.has(site)
      == (is_saved(survey.house, @pins_of(number), site) and not survey.dates.has(site))
  }

  Site.all.filter(site => {
    true_pin = Pin { site, year: survey.house.timber(site).last_year }
    not survey.dates.has(site) and @pins_of(number).has(true_pin)
  })
}

// What's saved reads back as it was.
pub proof fn a_save_reads_back(progress: Progress) {
  claim Progress.read(json.encode(progress)) == progress
}

// Whatever was saved before, even if it's wrong, a match that she pins is kept. It costs her no
// other date, and gives her none that she didn't find.
pub proof fn a_match_is_kept(
  saved: Progress,
  added: Progress,
  number: HouseNumber,
  house: House,
  pin: Pin,
) {
  require added.pins_of(number) == saved.pins_of(number) + [pin]

  spec (before, after) = (saved.resume(number, house), added.resume(number, house))
  claim if before.fit(pin.site, pin.year).is_match() { after.dates.get(pin.site) == pin.year }
  claim every site, year in before.dates { after.dates.get(site) == year }
  claim every site, _ in after.dates {
    site == pin.site or is_saved(house, saved.pins_of(number), site)
  }

  prove every site: Site {
    if before.dates.has(site) { after.dates.has(site) }
  } by {
    survey.catches_up(before, after, site)
  }

  survey.catches_up(before, after, pin.site)
}

// What she sees once a pin is taken back, whatever else the save has in it.
pub proof fn the_rest_is_kept(
  saved: Progress,
  taken: Progress,
  number: HouseNumber,
  house: House,
  site: Site,
  before: Survey,
  after: Survey,
) {
  require taken.pins_of(number) == saved.pins_of(number).filter(pin => pin.site != site)
  require taken.answers_of(number) == saved.answers_of(number).filter(it => it.room != site.room)
  require identical(before, saved.reopen(number, house))
  require identical(after, taken.reopen(number, house))

  // The timber is undated, and she can date it again at once.
  claim not after.dates.has(site)
  claim if before.dates.has(site) { after.is_ready(site) }
  claim every other, _ in after.dates { before.dates.has(other) }

  // Any other date stays if the chain still reaches it, and is otherwise set aside.
  claim every other, _ in before.dates {
    other == site
      or after.dates.has(other)
      or (not after.is_ready(other) and taken.set_aside(number, after).has(other))
  }

  // A room keeps its answer just if it's still all pinned.
  claim every room: Room {
    after.judged.has(room) == (before.judged.has(room) and after.has_question(room))
  }

  prove every other: Site {
    is_saved(house, taken.pins_of(number), other)
      == (other != site and is_saved(house, saved.pins_of(number), other))
  }

  // If the chain didn't reach it, she'd have passed over no timber, and so would have dated it.
  if not after.is_ready(site) { survey.catches_up(before, after, site) }
  prove every other: Site {
    if after.dates.has(other) { before.dates.has(other) }
  } by {
    survey.catches_up(after, before, other)
  }

  only_one_room_is_forgotten(house, saved.answers_of(number), taken.answers_of(number), site.room)
  prove every room: Room {
    if after.has_question(room) { before.has_question(room) }
  }
}

// Pinning it again brings back just the dates that she had, and every answer but its own room's.
pub proof fn pinning_again_restores(
  saved: Progress,
  redone: Progress,
  number: HouseNumber,
  house: House,
  pin: Pin,
  before: Survey,
  after: Survey,
) {
  require redone.pins_of(number) == saved.pins_of(number).filter(it => it.site != pin.site) + [pin]
  require redone.answers_of(number)
    == saved.answers_of(number).filter(it => it.room != pin.site.room)
  require identical(before, saved.reopen(number, house))
  require identical(after, redone.reopen(number, house))
  require before.dates.get(pin.site) == pin.year

  claim every site: Site { after.dates.get(site) == before.dates.get(site) }
  claim every room: Room {
    after.judged.has(room) == (before.judged.has(room) and room != pin.site.room)
  }

  prove every site: Site {
    is_saved(house, redone.pins_of(number), site) == is_saved(house, saved.pins_of(number), site)
  }

  prove every site: Site { after.dates.has(site) == before.dates.has(site) } by {
    survey.catches_up(before, after, site)
    survey.catches_up(after, before, site)
  }

  only_one_room_is_forgotten(
    house,
    saved.answers_of(number),
    redone.answers_of(number),
    pin.site.room,
  )
}

proof fn only_one_room_is_forgotten(
  house: House,
  given: [Answer],
  kept: [Answer],
  forgotten: Room,
) {
  require kept == given.filter(it => it.room != forgotten)
  claim every room: Room {
    is_answered(house, kept, room) == (room != forgotten and is_answered(house, given, room))
  }
}
