// Reads the saved text. Every house shares it, so a fault in one part mustn't cost her the rest.
import json { Json, RawJson }
import ./builder { HouseNumber }
import ./progress { Answer, Pin, Progress }

pub fn read(text: Str) -> Progress? { json.try_decode<Progress>(text) else readable_parts(text) }

// A save whose parts haven't been read yet.
data Parts is Json { last_house: RawJson? = none, pins: List<RawJson>, answers: RawJson? = none }

// Keeps each pin and answer that can be read. It's none if the text has no list of houses at all.
fn readable_parts(text: Str) -> Progress? {
  parts = try json.try_decode<Parts>(text)
  var progress = Progress {}
  for (number, pin) in items_by_house(parts.pins) {
    progress.add_pin(number, json.try_decode<Pin>(pin.text()) else continue)
  }

  if parts.answers is some(all) and json.try_decode<List<RawJson>>(all.text()) is some(houses) {
    for (number, answer) in items_by_house(houses) {
      progress.add_answer(number, json.try_decode<Answer>(answer.text()) else continue)
    }
  }

  if parts.last_house is some(last) and json.try_decode<HouseNumber>(last.text()) is some(number) {
    progress.last_house = number
  }

  progress
}

fn items_by_house(houses: [RawJson]) -> List<(HouseNumber, RawJson)> {
  houses
    .filter_map(entry => json.try_decode<(HouseNumber, List<RawJson>)>(entry.text()))
    .flat_map(((number, items)) => items.map(item => (number, item)))
}

// What's saved reads back as it was.
pub proof fn a_save_reads_back(progress: Progress) { claim read(json.encode(progress)) == progress }
