// What's kept in the browser between visits.
import json { Json }
import ./builder { HouseNumber }
import ./house { House }
import ./layout { Site }
import ./rings { Year }
import ./survey { Survey }

pub data Pin { site: Site, year: Year }

// Each house's pins are under its number, in the order that they were made.
pub data Progress { last_house: HouseNumber = 1, pins: Map<Int, List<Pin>> = Map() }

pub Pin is Json
pub Progress is Json

pub fn Progress.pins_of(self, number: HouseNumber) -> [Pin] { @pins.get(number) else [] }

pub fn Progress.add(edit self, number: HouseNumber, pin: Pin) {
  claim @pins_of(number) == old @pins_of(number) + [pin] and @last_house == number
  claim every other: Int { other == number or @pins.get(other) == (old @pins).get(other) }

  @last_house = number
  @pins.get_or_insert(number, []).push(pin)
}

pub fn Progress.forget(edit self, number: HouseNumber) {
  claim not @pins.has(number) and @last_house == old @last_house

  // "Other houses keep their dates."
  claim every other: Int { other == number or @pins.get(other) == (old @pins).get(other) }

  @pins.swap_remove(number)
}

// Saved pins are made again, one at a time, so any that the rings don't bear out are dropped.
pub fn Progress.resume(self, number: HouseNumber, take house: House) -> Survey {
  var survey = Survey(house)
  for pin in @pins_of(number) { _ = survey.pin(pin.site, pin.year) }
  survey
}
