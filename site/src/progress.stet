// What's kept in the browser between visits, and each change that can be made to it.
import json { Json }
import ./builder { HouseNumber }
import ./layout { Room, Site }
import ./readings { Verdict }
import ./rings { Year }

pub data Pin { site: Site, year: Year }
pub data Answer { room: Room, verdict: SavedVerdict }

// A save may say "unknown", which is no verdict. The page adds none, but keeps any that it reads.
pub type SavedVerdict = unknown | older | as_told | added | cant_tell

pub fn Answer.new(room: Room, verdict: Verdict) -> Answer {
  claim result.room == room and result.given() == verdict

  Answer {
    room,
    verdict: match verdict {
      :older => :older
      :as_told => :as_told
      :added => :added
      :cant_tell => :cant_tell
    },
  }
}

pub fn Answer.given(self) -> Verdict? {
  claim @verdict.name == (result?.name else "unknown")

  Verdict.from_name(@verdict.name)
}

// Each house's pins and answers are under its number, in the order that they were made.
pub data Progress {
  last_house: HouseNumber = 1,
  pins: Map<Int, List<Pin>> = Map(),
  // This is left out of the text until she has answered something.
  answers: Map<Int, List<Answer>>? = none,
}

pub Pin is Json
pub Answer is Json
pub Progress is Json

pub fn Progress.pins_of(self, number: HouseNumber) -> [Pin] { @pins.get(number) else [] }

pub fn Progress.answers_of(self, number: HouseNumber) -> [Answer] {
  if @answers is some(all) { all.get(number) else [] } else { [] }
}

fn Progress.set_answers(edit self, number: HouseNumber, take given: List<Answer>) {
  claim @answers_of(number) == given and identical(self, Progress { ..old self, answers: @answers })
  claim every other: HouseNumber {
    other == number or @answers_of(other) == (old self).answers_of(other)
  }

  var all = @answers.take() else Map()
  if given.is_empty() { all.swap_remove(number) } else { all[number] = given }
  if not all.is_empty() { @answers = all }
}

pub fn Progress.add_answer(edit self, number: HouseNumber, answer: Answer) {
  claim @answers_of(number) == old @answers_of(number) + [answer]
  claim identical(self, Progress { ..old self, answers: @answers })
  claim every other: HouseNumber {
    other == number or @answers_of(other) == (old self).answers_of(other)
  }

  @set_answers(number, @answers_of(number) + [answer])
}

pub fn Progress.add_pin(edit self, number: HouseNumber, pin: Pin) {
  claim @pins_of(number) == old @pins_of(number) + [pin] and @last_house == number
  claim every other: Int {
    other == number or @pins.get(other) == (old @pins).get(other)
  }

  // A room that she's still pinning has yet to be asked about, so an answer for it is stale.
  claim @answers_of(number) == old @answers_of(number).filter(it => it.room != pin.site.room)
  claim every other: HouseNumber {
    other == number or @answers_of(other) == (old self).answers_of(other)
  }

  @last_house = number
  @pins.get_or_insert(number, []).push(pin)
  @set_answers(number, @answers_of(number).filter(it => it.room != pin.site.room))
}

// Forgets one timber's date, and its room's answer. Dates that rest on it stay in the save.
pub fn Progress.take_back(edit self, number: HouseNumber, site: Site) {
  claim @pins_of(number) == old @pins_of(number).filter(pin => pin.site != site)
  claim @answers_of(number) == old @answers_of(number).filter(it => it.room != site.room)
  claim @last_house == old @last_house

  // "No other house's dates or answers change."
  claim every other: Int {
    other == number or @pins.get(other) == (old @pins).get(other)
  }

  claim every other: HouseNumber {
    other == number or @answers_of(other) == (old self).answers_of(other)
  }

  kept = @pins_of(number).filter(pin => pin.site != site)
  if kept.is_empty() { @pins.swap_remove(number) } else { @pins[number] = kept }
  @set_answers(number, @answers_of(number).filter(it => it.room != site.room))
}

pub fn Progress.forget(edit self, number: HouseNumber) {
  claim not @pins.has(number) and @last_house == old @last_house

  // "Other houses keep their dates."
  claim every other: Int {
    other == number or @pins.get(other) == (old @pins).get(other)
  }

  claim @answers_of(number).is_empty()
  claim every other: HouseNumber {
    other == number or @answers_of(other) == (old self).answers_of(other)
  }

  @pins.swap_remove(number)
  @set_answers(number, [])
}
