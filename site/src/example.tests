// A house that's written out by hand, so that tests know its answers.
import random
import ./house { Draft, History, House }
import ./layout { Site }
import ./rings { Width, Year, years_ago }
import ./timber { Timber }

pub fn weather() -> List<Width> {
  var rng = random.new(7)
  List.filled_by(400, _ => Width(rng.between(1, 100)))
}

// A timber of a hundred rings, which are exactly as wide as the weather made them.
pub fn timber(cut: Year, installed: Year) -> Timber {
  offset = years_ago(cut)
  Timber.of(weather()[offset..offset + 100].list(), cut, installed) else panic("it was refused")
}

// The family says 1800. The kitchen is older than that, the dairy and the loom room are later, the
// hall has a repair and the parlor has a reused sill.
pub fn draft() -> Draft {
  built: List<Year> = [1900, 1760, 1800, 1800, 1850]
  var timbers = Site.all.map(site => timber(built[Int(site.room)] - 1, built[Int(site.room)]))
  timbers[Int(Site.hall_ridge)] = timber(1950, 1951)
  timbers[Int(Site.parlor_sill)] = timber(1730, 1800)
  Draft {
    family: "Test",
    legend: 1800,
    oak: weather()[..120].list(),
    history: History { built, timbers },
  }
}

pub fn kept() -> House {
  House.keep(draft()) catch flaw { panic("the example is {flaw.name}") }
}
