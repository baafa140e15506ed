// Puts the findings into words.
import ./findings
import ./layout { Room, Site }
import ./survey { Survey }

// What colors a timber, wherever it's shown. One of a room's own timbers takes that room's color.
pub table Tone | label: Str {
  undated      | "Undated"
  unexplained  | "Dated"
  as_told      | "As old as told"
  older        | "Older still"
  added        | "Addition"
  repair       | "Repair"
  reused       | "Reused wood"
}

pub fn room_tone(survey: Survey, room: Room) -> Tone {
  match findings.verdict(survey, room) {
    :unknown => :undated
    :as_told => :as_told
    :older => :older
    :added => :added
  }
}

pub fn timber_tone(survey: Survey, site: Site) -> Tone {
  if not survey.dates.has(site) { return :undated }
  match findings.role(survey, site) {
    none => :unexplained
    some(:original) => room_tone(survey, site.room)
    some(:repair) => :repair
    some(:reused) => :reused
  }
}

fn years(count: Int) -> Text { count.with_noun("year", "years") }

fn the(room: Room) -> Text { "the {room.label.lower_ascii()}" }

pub fn about_room(survey: Survey, room: Room) -> Text {
  built = findings.year_built(survey, room) else return "Not yet dated"
  gap = built - survey.house.legend
  if gap == 0 { return "{built}, as told" }
  if gap < 0 { "{built}, {years(-gap)} earlier" } else { "{built}, {years(gap)} later" }
}

// What a dated timber says about its room.
pub fn about_timber(survey: Survey, site: Site) -> Text {
  (some(role), some(built), some(cut)) = (
    findings.role(survey, site),
    findings.year_built(survey, site.room),
    survey.dates.get(site),
  ) else return "It takes two timbers from one winter to date {the(site.room)}."

  match role {
    :original => {
      ending = if built == survey.house.legend { " by the family" } else { " than the family says" }
      "Another here shares that winter, so {the(site.room)} went up in {about_room(survey, site.room)}{ending}."
    }
    :repair => "By then {the(site.room)} had stood since {built}, so this is a repair."
    :reused => "That's {years(built - cut)} before {the(site.room)} went up, so it was reused. See the empty mortise?"
  }
}
