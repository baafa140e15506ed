// Which house is open, and how far its survey has got. The address names the house, and the survey
// follows from what's saved, so every tab agrees.
import router
import storage
import ./builder { HouseNumber }
import ./layout { Site }
import ./progress { Answer, Pin, Progress }
import ./reopening
import ./salvage
import ./survey { Judgment, Match }

live saved = storage.slot("rings-in-the-rafters", Progress {}, from_text: salvage.read)

// This is read once, so that work in another tab doesn't change which house this one shows.
var last_house = @saved.value.last_house

pub live number = number_in_address() else @last_house
pub live house = builder.build(@number)
pub live survey = reopening.reopen(@saved.value, @number, @house)
pub live set_aside = reopening.set_aside(@saved.value, @number, @survey)
pub live next_number = builder.next(@number)
pub live counterpart = builder.counterpart(@number)

// A page that was open before the text was damaged still has her dates.
pub live has_lost_save = @saved.is_unreadable and @saved.found is none

fn number_in_address() -> HouseNumber? { HouseNumber.of(try router.query("house")?.to_int()) }

// Otherwise the address would open another house once she had pinned there.
task name_the_house {
  run while number_in_address() is none

  router.replace(router.with_current_query("?house={@number}"))
}

pub fn record_pin(found: Match) {
  (open, pin) = (@number, Pin { site: found.site, year: found.year })
  @saved.change(it => it.add_pin(open, pin))
}

pub fn record_answer(found: Judgment) {
  (open, answer) = (@number, Answer(found.room, found.verdict))
  @saved.change(it => it.add_answer(open, answer))
}

pub fn take_back(site: Site) {
  open = @number
  @saved.change(it => it.take_back(open, site))
}

pub fn forget() {
  open = @number
  @saved.change(it => it.forget(open))
}
