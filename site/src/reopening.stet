// Works out a house's survey from the save, which isn't trusted to be right.
import ./builder { HouseNumber }
import ./house { House }
import ./layout { Room, Site }
import ./progress { Answer, Pin, Progress }
import ./survey { Survey }

part kept_work

// A house with its saved dates, and then its saved answers.
pub fn reopen(saved: Progress, number: HouseNumber, take house: House) -> Survey {
  spec dated = pin_again(old house, saved.pins_of(number))
  claim result.house == house and result.dates == dated.dates and result.chain == dated.chain

  // It has just those of the true saved dates that the chain reaches.
  claim every site: Site {
    if is_saved(house, saved.pins_of(number), site) {
      not result.is_ready(site)
    } else {
      not result.dates.has(site)
    }
  }

  // An answer counts just if it's right, and its room is all pinned.
  claim every room: Room {
    result.judged.has(room)
      == (result.has_question(room) and is_answered(house, saved.answers_of(number), room))
  }

  var survey = pin_again(house, saved.pins_of(number))
  answers = saved.answers_of(number)
  for at, answer in answers {
    invariant survey.house == dated.house
      and survey.dates == dated.dates
      and survey.chain == dated.chain

    invariant every room: Room {
      survey.judged.has(room)
        == (dated.has_question(room) and is_answered(dated.house, answers[..at], room))
    }

    if answer.given() is some(verdict) { survey.answer(answer.room, verdict) }
  }

  survey
}

spec fn is_answered(house: House, answers: [Answer], room: Room) -> Bool {
  any answer in answers {
    answer.room == room and answer.given() == house.right_answer(room)
  }
}

// Saved pins are made again, the earliest first. One that the rings don't bear out is passed over,
// and one that the chain doesn't reach waits until it does.
fn pin_again(take house: House, pins: [Pin]) -> Survey {
  claim terminates
  claim result.house == house and result.judged.is_empty()
  claim every site, _ in result.dates { is_saved(house, pins, site) }

  // She's never asked to date a timber whose true date is in the save.
  claim every site: Site { not (result.is_ready(site) and is_saved(house, pins, site)) }

  var survey = Survey(house), waiting = pins.list()
  while waiting.find_where(pin => can_be_made(survey, pin)) is some(at) {
    invariant every pin in waiting { pins.has(pin) }
    invariant every pin in pins { waiting.has(pin) or survey.dates.has(pin.site) }

    pin = waiting.remove(at)
    _ = survey.pin(pin.site, pin.year)
  }

  survey
}

fn can_be_made(survey: Survey, pin: Pin) -> Bool {
  survey.is_ready(pin.site) and survey.fit(pin.site, pin.year).is_match()
}

spec fn is_saved(house: House, pins: [Pin], site: Site) -> Bool {
  any pin in pins {
    pin.site == site and pin.year == house.timber(site).last_year
  }
}

// The timbers whose true dates are saved, but wait for the chain to reach them.
pub fn set_aside(saved: Progress, number: HouseNumber, survey: Survey) -> List<Site> {
  claim every site: Site {
    result.has(site)
      == (is_saved(survey.house, saved.pins_of(number), site) and not survey.dates.has(site))
  }

  Site.all.filter(site => {
    true_pin = Pin { site, year: survey.house.timber(site).last_year }
    not survey.dates.has(site) and saved.pins_of(number).has(true_pin)
  })
}
