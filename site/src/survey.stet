// The visitor's work on one house: the timbers that she has dated, the chain that they make, and
// the rooms that she has judged.
import ./envelope { is_inside }
import ./house { House }
import ./layout { Room, Site }
import ./readings { Verdict }
import ./rings { Fit, Width, Year, least_overlap, present, years_ago }
import ./timber { Timber }

pub type Survey {
  pub readonly house: House,
  pub readonly chain: List<Width>,
  // The year of each timber's last ring, in the order that she found them.
  pub readonly dates: Map<Site, Year>,
  // The rooms for which she has given the right answer.
  pub readonly judged: Set<Room>,
}
  // Only a worn house's rooms are judged, and only once all of their timbers are pinned.
  claim every site: Site {
    if @judged.has(site.room) { @house.is_worn and @dates.has(site) }
  }
  // No timber is ever given a wrong date.
  claim every site, year in @dates { year == @house.timber(site).last_year }
  // The chain has one ring for each year back to the oldest dated pith, and that ring really grew
  // in that year, in the oak or in a dated timber.
  claim @chain.size >= @house.oak.size
  claim every site, _ in @dates { @house.timber(site).reach() <= @chain.size }
  claim every ago in 0..@chain.size {
    @house.oak.get(ago) == @chain[ago]
      or any site, _ in @dates { has_ring(@house.timber(site), ago, @chain[ago]) }
  }
  claim is_inside(@house.envelope, @chain, 0)
  // It has no weak link: any timber that it reaches overlaps the oak, or a younger dated timber.
  claim every site: Site {
    needed = @house.timber(site).offset() + least_overlap
    needed > @chain.size
      or needed <= @house.oak.size
      or any other, _ in @dates { leads_to(@house.timber(other), @house.timber(site)) }
  }

spec fn leads_to(younger: Timber, older: Timber) -> Bool {
  younger.offset() < older.offset() and older.offset() + least_overlap <= younger.reach()
}

spec fn has_ring(timber: Timber, ago: Int, width: Width) -> Bool {
  timber.offset() <= ago < timber.reach() and timber.rings[ago - timber.offset()] == width
}

pub fn Survey.new(take house: House) -> Survey {
  claim result.house == house and result.chain == house.oak and result.dates.is_empty()
  claim result.judged.is_empty()

  Survey { chain: house.oak, house, dates: Map(), judged: Set() }
}

// The year of the chain's oldest ring.
pub fn Survey.first_year(self) -> Int {
  // It's the first year of the oak or of a dated timber, and none of those began earlier.
  spec oak_first_year = present - @house.oak.size + 1
  claim result <= oak_first_year
    and every site, _ in @dates { result <= @house.timber(site).first_year() }
  claim result == oak_first_year
    or any site, _ in @dates { result == @house.timber(site).first_year() }

  present - @chain.size + 1
}

// How a timber lies along the chain, if its last ring is put at `year`.
pub fn Survey.fit(self, site: Site, year: Year) -> Fit {
  // Wherever there's enough overlap to compare, the true year matches and no other comes close.
  claim if result.overlap >= least_overlap {
    if year == @house.timber(site).last_year { result.is_match() } else { result.is_chance() }
  }

  claim result.overlap == max(0, min(@house.timber(site).rings.size, @chain.size - years_ago(year)))

  timber = @house.timber(site)
  proof envelope.clear_of_any_chain(timber, @house.envelope, @chain, years_ago(year))
  rings.compare(timber.rings, @chain, years_ago(year))
}

// Whether a timber is still undated, and the chain goes back far enough to date it.
pub fn Survey.is_ready(self, site: Site) -> Bool {
  not @dates.has(site) and @house.timber(site).offset() + least_overlap <= @chain.size
}

// A timber at its true year. Only this file can make one, and only one of these can be saved.
pub type Match { house: House, pub readonly site: Site, pub readonly year: Year }
  claim @year == @house.timber(@site).last_year

pub fn Survey.match_at(self, site: Site, year: Year) -> Match? {
  claim (result is not none) == (@is_ready(site) and year == @house.timber(site).last_year)
  claim if result is some(found) { found.site == site and found.year == year }

  if not @is_ready(site) or not @fit(site, year).is_match() { return none }
  Match { house: @house, site, year }
}

// The same promise as the guide words it, with none of the code's own limits or tests in it.
pub proof fn true_year_is_the_clear_best(survey: Survey, site: Site, other_year: Year) {
  spec true_year = survey.house.timber(site).last_year
  spec (right, wrong) = (survey.fit(site, true_year), survey.fit(site, other_year))
  claim if survey.is_ready(site) {
    right.overlap >= 40 and right.agreeing * 100 >= right.overlap * 85
  }

  claim if other_year != true_year and wrong.overlap >= 40 {
    wrong.agreeing * 100 <= wrong.overlap * 60
  }
}

pub fn Survey.is_complete(self) -> Bool {
  claim result == every site: Site { @dates.get(site) == @house.timber(site).last_year }

  Site.all.all(site => @dates.has(site))
}

// Dates a timber, if its rings match at that year, and adds its older rings to the chain. Only the
// rings decide this. The true year is never consulted.
pub fn Survey.pin(edit self, site: Site, year: Year) -> Bool {
  claim result == (old @is_ready(site) and year == @house.timber(site).last_year)
  claim @house == old @house and identical(@judged, old @judged)
  claim if result { @dates.get(site) == year } else { identical(self, old self) }
  claim every other: Site {
    other == site or @dates.get(other) == (old @dates).get(other)
  }

  claim @chain.starts_with(old @chain)
  claim if result {
    @chain.size == max(old @chain.size, @house.timber(site).reach())
  }

  if @dates.has(site) or not @fit(site, year).is_match() { return false }
  widths = @house.timber(site).rings
  known = min(widths.size, @chain.size - years_ago(year))
  @chain.extend(widths[known..])
  @dates[site] = year
  true
}

// The youngest timber that's still undated.
pub fn Survey.next_timber(self) -> Site? {
  // Whatever order she has worked in, she's never stuck.
  claim if result is some(site) { @is_ready(site) } else { @is_complete() }

  undated = Site.all.filter(site => not @dates.has(site))
  youngest = try undated.min_by(site => @house.timber(site).offset())
  prove house.is_linked(@house.oak, @house.history, youngest)
  prove every other: Site {
    @dates.has(other) or @house.timber(other).offset() >= @house.timber(youngest).offset()
  }

  youngest
}

// Whether a room has a question, answered or not.
pub fn Survey.has_question(self, room: Room) -> Bool {
  claim result == (@house.is_worn and every site: Site { site.room != room or @dates.has(site) })

  @house.is_worn and Site.all.all(site => site.room != room or @dates.has(site))
}

pub fn Survey.awaits_answer(self, room: Room) -> Bool {
  @has_question(room) and not @judged.has(room)
}

// The right answer for a room. Like a match, it's all that can be saved, and only this file makes
// one.
pub type Judgment { house: House, pub readonly room: Room, pub readonly verdict: Verdict }
  claim @verdict == @house.right_answer(@room)

pub fn Survey.judgment(self, room: Room, verdict: Verdict) -> Judgment? {
  claim (result is not none) == (@awaits_answer(room) and verdict == @house.right_answer(room))
  claim if result is some(found) { found.room == room and found.verdict == verdict }

  if not @awaits_answer(room) or verdict != @house.right_answer(room) { return none }
  Judgment { house: @house, room, verdict }
}

// An answer that's wrong, or comes too soon, changes nothing.
pub fn Survey.answer(edit self, room: Room, verdict: Verdict) {
  claim identical(@house, old @house) and identical(@dates, old @dates) and @chain == old @chain
  claim every other: Room {
    @judged.has(other)
      == ((old @judged).has(other)
        or (other == room and @has_question(room) and verdict == @house.right_answer(room)))
  }

  if @judgment(room, verdict) is not none { @judged.add(room) }
}

// Whether there's nothing left to pin or to answer, so that the ending can be shown.
pub fn Survey.is_finished(self) -> Bool {
  claim result
    == (@is_complete()
      and if @house.is_worn {
        every room: Room { @judged.has(room) }
      })

  @is_complete() and (not @house.is_worn or Room.all.all(room => @judged.has(room)))
}

pub fn Survey.next_question(self) -> Room? {
  // Nor is she stuck once every timber is pinned.
  claim if result is some(room) { @awaits_answer(room) } else { @is_finished() == @is_complete() }

  Room.all.first_where(room => @awaits_answer(room))
}

// A survey that has passed over none of another's timbers has got at least as far.
pub proof fn catches_up(ahead: Survey, behind: Survey, site: Site) {
  require ahead.house == behind.house
  require every dated, _ in ahead.dates { not behind.is_ready(dated) }
  claim if ahead.dates.has(site) { behind.dates.has(site) }
  claim if ahead.is_ready(site) { behind.is_ready(site) or behind.dates.has(site) }
  decreases ahead.house.timber(site).offset()

  prove every other: Site {
    if ahead.dates.has(other) and leads_to(ahead.house.timber(other), ahead.house.timber(site)) {
      behind.dates.has(other)
    }
  } by {
    if leads_to(ahead.house.timber(other), ahead.house.timber(site)) {
      catches_up(ahead, behind, other)
    }
  }
}
