// Puts the findings into words.
import ./findings { is_in_doubt, is_settled }
import ./house { House }
import ./layout { Room, Site }
import ./readings { Role, Verdict }
import ./survey { Survey }
import ./timber { Timber }
import ./years { runs }

// What colors a timber, wherever it's shown. One of a room's own timbers takes that room's color.
pub table Tone | label: Str {
  undated      | "Undated"
  unexplained  | "Dated"
  as_told      | "As old as told"
  older        | "Older still"
  added        | "Addition"
  cant_tell    | "Can't tell"
  repair       | "Repair"
  reused       | "Reused wood"
}

// The colors that someone who knew the house's history would give it, where the evidence decides.
spec fn true_room_tone(house: House, room: Room) -> Tone {
  if house.is_worn and house.right_answer(room) == :cant_tell { return :cant_tell }
  built = house.history.year_built(room)
  if built < house.legend { return :older }
  if built > house.legend { :added } else { :as_told }
}

spec fn true_timber_tone(house: House, site: Site) -> Tone {
  if is_in_doubt(house, site) { return :unexplained }
  timber = house.timber(site)
  if timber.installed > house.history.year_built(site.room) { return :repair }
  if timber.installed > timber.cut + 1 { :reused } else { true_room_tone(house, site.room) }
}

pub fn room_tone(survey: Survey, room: Room) -> Tone {
  claim result
    == if is_settled(survey, room) { true_room_tone(survey.house, room) } else { :undated }

  verdict = findings.verdict(survey, room) else return :undated
  match verdict {
    :as_told => :as_told
    :older => :older
    :added => :added
    :cant_tell => :cant_tell
  }
}

pub fn timber_tone(survey: Survey, site: Site) -> Tone {
  claim (result == :undated) == not survey.dates.has(site)
  claim if survey.dates.has(site) {
    result
      == if is_settled(survey, site.room) {
        true_timber_tone(survey.house, site)
      } else {
        :unexplained
      }
  }

  if not survey.dates.has(site) { return :undated }
  match findings.role(survey, site) {
    none => :unexplained
    some(:original) => room_tone(survey, site.room)
    some(:repair) => :repair
    some(:reused) => :reused
  }
}

pub table answer_label(verdict: Verdict) -> Str {
  :older     => "Older"
  :added     => "Later"
  :as_told   => "As told"
  :cant_tell => "Can't tell"
}

fn years(count: Int) -> Text { count.with_noun("year", "years") }

pub fn the(room: Room) -> Text { "the {room.label.lower_ascii()}" }

pub fn listed(words: [Text]) -> Text {
  last = words.last() else return ""
  if words.size == 1 { last } else { "{words[..words.size - 1].join(", ")} and {last}" }
}

pub fn about_room(survey: Survey, room: Room) -> Text {
  span = findings.years_built(survey, room) else return "Not yet dated"
  if not span.is_exact() and findings.verdict(survey, room) is some(verdict) {
    return "{span.words()}, {answer_label(verdict).lower_ascii()}"
  }

  built = span.first
  gap = built - survey.house.legend
  if gap == 0 { return "{built}, as told" }
  if gap < 0 { "{built}, {years(-gap)} earlier" } else { "{built}, {years(gap)} later" }
}

pub fn outer_ring(timber: Timber) -> Str {
  if timber.has_bark() { "bark ring" } else { "last ring" }
}

// What she can count on a timber's end.
pub fn about_rings(timber: Timber) -> Text {
  rings = "{timber.rings.size} rings"
  count = timber.sapwood else return rings
  sapwood = if count > 0 { "{count} of sapwood" } else { "no sapwood" }
  "{rings}, {sapwood}, {if timber.has_bark() { "with" } else { "no" }} bark"
}

// What a dated timber says about its room.
pub fn about_timber(survey: Survey, site: Site) -> Text {
  if survey.house.is_worn { return about_worn_timber(survey, site) }
  (some(role), some(built), some(cut)) = (
    findings.role(survey, site),
    findings.years_built(survey, site.room)?.first,
    survey.dates.get(site),
  ) else return "It takes two timbers from one winter to date {the(site.room)}."

  match role {
    :original => {
      ending = if built == survey.house.legend { " by the family" } else { " than the family says" }
      "Another here shares that winter, so {the(site.room)} went up in {about_room(survey, site.room)}{ending}."
    }
    :repair => "By then {the(site.room)} had stood since {built}, so this is a repair."
    :reused => "That's {years(built - cut)} before {the(site.room)} went up, so it was reused. See the empty mortise?"
  }
}

fn about_worn_timber(survey: Survey, site: Site) -> Text {
  room = the(site.room)
  if not survey.has_question(site.room) { return "It takes all three timbers to judge {room}." }
  if survey.awaits_answer(site.room) { return "All three are pinned, so you can judge {room}." }
  match findings.role(survey, site) {
    some(:original) => "It's original, since no other reading of {room} fits."
    some(:repair) => "It's a repair, since no other reading of {room} fits."
    some(:reused) => "Its empty mortise shows that it was reused."
    none => "The evidence can't say whether it went in with {room}."
  }
}

// What a dated timber is called in a worn house.
pub fn role_label(survey: Survey, site: Site) -> Str {
  if findings.role(survey, site) == :original {
    "Original"
  } else {
    timber_tone(survey, site).label
  }
}

// What an answer says of a room.
pub fn meaning(verdict: Verdict, legend: Int) -> Text {
  match verdict {
    :older => "every summer that fits is before {legend}"
    :added => "every summer that fits is after {legend}"
    :as_told => "{legend} is the only summer that fits"
    :cant_tell => "the room's span has {legend} and other years too"
  }
}

// Why a judged room has its span and its answer, and its timbers their roles.
pub fn reason(survey: Survey, room: Room) -> Text? {
  span = try findings.years_built(survey, room)
  legend = survey.house.legend
  dating = "{grounds(survey, room)}, which dates {the(room)} to {span.brief()}"
  if findings.is_ruled_out(survey, room) {
    fitting = runs(findings.summers_that_fit(survey, room)).map(run => run.words())
    return "{dating}. The family's {legend} doesn't fit: only {listed(fitting)} do."
  }

  comparison = match try findings.verdict(survey, room) {
    :older => "before the family's {legend}"
    :added => "after the family's {legend}"
    :as_told => "as the family says"
    :cant_tell => "and {legend} is just one year of those"
  }

  "{dating}, {comparison}."
}

fn grounds(survey: Survey, room: Room) -> Text {
  if parts(survey, room, :reused) is [part] {
    return "The {part} was reused, so the other two share a later winter"
  }

  if parts(survey, room, :repair) is [part] {
    return "The {part} only fits as a repair, so the other two share an earlier winter"
  }

  in_doubt = parts(survey, room, none)
  if in_doubt.is_empty() { return "None can be a repair, so all three share a winter" }
  "The {in_doubt.join(" or ")} may be a repair, but at least two share a winter"
}

fn parts(survey: Survey, room: Room, role: Role?) -> List<Text> {
  room.sites().filter(site => findings.role(survey, site) == role).map(site => Text(site.part))
}
