// What's kept in the browser between visits, and each change that can be made to it.
import json { Json }
import ./builder { HouseNumber }
import ./layout { Room, Site }
import ./readings { Verdict }
import ./rings { Year }

pub data Pin { site: Site, year: Year }
pub data Answer { room: Room, verdict: SavedVerdict }

// A save may say "unknown", which is no verdict. The page adds none, but keeps any that it reads.
pub type SavedVerdict = unknown | older | as_told | added | cant_tell

pub fn Answer.new(room: Room, verdict: Verdict) -> Answer {
  claim result.room == room and result.given() == verdict

  Answer {
    room,
    verdict: match verdict {
      :older => :older
      :as_told => :as_told
      :added => :added
      :cant_tell => :cant_tell
    },
  }
}

pub fn Answer.given(self) -> Verdict? {
  claim @verdict.name == (result?.name else "unknown")

  Verdict.from_name(@verdict.name)
}

// Each house's pins and answers are under its number, in the order that they were made.
pub data Progress {
  last_house: HouseNumber = 1,
  pins: Map<Int, List<Pin>> = Map(),
  // This is left out of the text until she has answered something.
  answers: Map<Int, List<Answer>>? = none,
}

pub Pin is Json
pub Answer is Json
pub Progress is Json

pub fn Progress.pins_of(self, number: HouseNumber) -> [Pin] { @pins.get(number) else [] }

pub fn Progress.answers_of(self, number: HouseNumber) -> [Answer] {
  if @answers is some(all) { all.get(number) else [] } else { [] }
}

// Whether every other house has just the dates and the answers that it had.
spec fn keeps_other_houses(before: Progress, after: Progress, number: HouseNumber) -> Bool {
  keeps_pins = every other: Int {
    other == number or after.pins.get(other) == before.pins.get(other)
  }

  keeps_pins and every other: HouseNumber {
    other == number or after.answers_of(other) == before.answers_of(other)
  }
}

pub fn Progress.add_pin(edit self, number: HouseNumber, pin: Pin) {
  claim @pins_of(number) == old @pins_of(number) + [pin] and @last_house == number
  claim keeps_other_houses(old self, self, number)

  // A room that she's still pinning has yet to be asked about, so an answer for it is stale.
  claim @answers_of(number) == old @answers_of(number).filter(it => it.room != pin.site.room)

  @last_house = number
  @change_pins(number, pins => pins.push(pin))
  @change_answers(number, answers => answers.retain(it => it.room != pin.site.room))
}

pub fn Progress.add_answer(edit self, number: HouseNumber, answer: Answer) {
  claim @answers_of(number) == old @answers_of(number) + [answer]
  claim identical(self, Progress { ..old self, answers: @answers })
  claim keeps_other_houses(old self, self, number)

  @change_answers(number, answers => answers.push(answer))
}

// Forgets one timber's date, and its room's answer. Dates that rest on it stay in the save.
pub fn Progress.take_back(edit self, number: HouseNumber, site: Site) {
  claim @pins_of(number) == old @pins_of(number).filter(pin => pin.site != site)
  claim @answers_of(number) == old @answers_of(number).filter(it => it.room != site.room)
  claim @last_house == old @last_house
  claim keeps_other_houses(old self, self, number)

  @change_pins(number, pins => pins.retain(pin => pin.site != site))
  @change_answers(number, answers => answers.retain(it => it.room != site.room))
}

pub fn Progress.forget(edit self, number: HouseNumber) {
  claim not @pins.has(number) and @last_house == old @last_house
  claim @answers_of(number).is_empty()
  claim keeps_other_houses(old self, self, number)

  @change_pins(number, pins => pins.clear())
  @change_answers(number, answers => answers.clear())
}

fn Progress.change_pins(edit self, number: HouseNumber, change: fn(edit List<Pin>)) {
  change_list(edit @pins, number, change)
}

fn Progress.change_answers(edit self, number: HouseNumber, change: fn(edit List<Answer>)) {
  var all = @answers.take() else Map()
  change_list(edit all, number, change)
  if not all.is_empty() { @answers = all }
}

// A house whose list is left empty is left out.
fn change_list<T>(edit by_house: Map<Int, List<T>>, number: HouseNumber, change: fn(edit List<T>)) {
  edit list = by_house.get_or_insert(number, [])
  change(edit list)
  if list.is_empty() { _ = by_house.swap_remove(number) }
}
