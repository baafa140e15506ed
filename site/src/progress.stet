// What's kept in the browser between visits.
import json { Json, RawJson }
import ./builder { HouseNumber }
import ./house { House }
import ./layout { Site }
import ./rings { Year, present }
import ./survey { Survey }

pub data Pin { site: Site, year: Year }

// Each house's pins are under its number, in the order that they were made.
pub data Progress { last_house: HouseNumber = 1, pins: Map<Int, List<Pin>> = Map() }

pub Pin is Json
pub Progress is Json

// Every house shares one saved text, so a fault in one part of it mustn't cost her the rest.
pub fn Progress.read(text: Str) -> Progress? { json.try_decode<Progress>(text) else salvage(text) }

// A save whose parts haven't been read yet.
data Parts is Json { last_house: RawJson? = none, pins: List<RawJson> }

// Keeps each pin that can be read. It's none if the text has no list of houses at all.
fn salvage(text: Str) -> Progress? {
  parts = try json.try_decode<Parts>(text)
  var progress = Progress {}
  for entry in parts.pins {
    (number, pins) = json.try_decode<(HouseNumber, List<RawJson>)>(entry.text()) else continue
    for pin in pins {
      progress.add(number, json.try_decode<Pin>(pin.text()) else continue)
    }
  }

  if parts.last_house is some(last) and json.try_decode<HouseNumber>(last.text()) is some(number) {
    progress.last_house = number
  }

  progress
}

pub fn Progress.pins_of(self, number: HouseNumber) -> [Pin] { @pins.get(number) else [] }

pub fn Progress.add(edit self, number: HouseNumber, pin: Pin) {
  claim @pins_of(number) == old @pins_of(number) + [pin] and @last_house == number
  claim every other: Int {
    other == number or @pins.get(other) == (old @pins).get(other)
  }

  @last_house = number
  @pins.get_or_insert(number, []).push(pin)
}

pub fn Progress.forget(edit self, number: HouseNumber) {
  claim not @pins.has(number) and @last_house == old @last_house

  // "Other houses keep their dates."
  claim every other: Int {
    other == number or @pins.get(other) == (old @pins).get(other)
  }

  @pins.swap_remove(number)
}

// Saved pins are made again, one at a time, so any that the rings don't bear out are dropped.
pub fn Progress.resume(self, number: HouseNumber, take house: House) -> Survey {
  claim result.house == house and result.chain.size == chain_length(house, @pins_of(number))
  claim every site: Site {
    result.dates.has(site) == is_dated(house, @pins_of(number), site)
  }

  // She's never asked to date a timber whose true date is in the save.
  claim every site: Site {
    not (result.is_ready(site) and is_saved(house, @pins_of(number), site))
  }

  spec given = house
  pins = @pins_of(number)
  var survey = Survey(house)
  for at, pin in pins {
    invariant survey.house == given and survey.chain.size == chain_length(given, pins[..at])
    invariant every site: Site { survey.dates.has(site) == is_dated(given, pins[..at], site) }

    _ = survey.pin(pin.site, pin.year)
  }

  survey
}

spec fn is_saved(house: House, pins: [Pin], site: Site) -> Bool {
  any pin in pins { pin.site == site and pin.year == house.timber(site).cut }
}

// A saved pin stands if its year is the true one, and the pins before it carry the chain far
// enough.
spec fn stands(house: House, pin: Pin, chain_length: Int) -> Bool {
  pin.year == house.timber(pin.site).cut and present - pin.year + 40 <= chain_length
}

spec fn chain_length(house: House, pins: [Pin]) -> Int {
  last = pins.last() else return house.oak.size
  before = chain_length(house, pins[..pins.size - 1])
  if stands(house, last, before) { max(before, house.timber(last.site).reach()) } else { before }
}

spec fn is_dated(house: House, pins: [Pin], site: Site) -> Bool {
  last = pins.last() else return false
  earlier = pins[..pins.size - 1]
  is_dated(house, earlier, site)
    or (last.site == site and stands(house, last, chain_length(house, earlier)))
}

// What's saved reads back as it was.
pub proof fn a_save_reads_back(progress: Progress) {
  claim Progress.read(json.encode(progress)) == progress
}

// Whatever was saved before, even if it's wrong, a match that she pins is kept. It costs her no
// other date, and gives her none that she didn't find.
pub proof fn a_match_is_kept(
  saved: Progress,
  added: Progress,
  number: HouseNumber,
  house: House,
  pin: Pin,
) {
  require added.pins_of(number) == saved.pins_of(number) + [pin]

  claim if saved.resume(number, house) returns before
      and added.resume(number, house) returns after {
    is_kept = not before.fit(pin.site, pin.year).is_match() or after.dates.get(pin.site) == pin.year
    is_kept and every site: Site {
      site == pin.site or after.dates.get(site) == before.dates.get(site)
    }
  }
}
