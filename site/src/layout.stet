// The rooms of the farmhouse, and the places where a beam's end shows. Every house has the same
// ones, and differs in when they were built and what they were built from.

// These are in order from west to east.
pub table Room | label: Str {
  dairy        | "Dairy"
  kitchen      | "Kitchen"
  hall         | "Hall"
  parlor       | "Parlor"
  loom_room    | "Loom room"
}

pub type Level = attic | cellar

pub table Site   | room: Room | level: Level | part: Str {
  dairy_purlin   | :dairy     | :attic       | "purlin"
  dairy_sill     | :dairy     | :cellar      | "sill"
  dairy_joist    | :dairy     | :cellar      | "joist"
  kitchen_purlin | :kitchen   | :attic       | "purlin"
  kitchen_ridge  | :kitchen   | :attic       | "ridge beam"
  kitchen_joist  | :kitchen   | :cellar      | "joist"
  hall_purlin    | :hall      | :attic       | "purlin"
  hall_ridge     | :hall      | :attic       | "ridge beam"
  hall_girder    | :hall      | :cellar      | "girder"
  parlor_sill    | :parlor    | :cellar      | "sill"
  parlor_ridge   | :parlor    | :attic       | "ridge beam"
  parlor_purlin  | :parlor    | :attic       | "purlin"
  loom_purlin    | :loom_room | :attic       | "purlin"
  loom_joist     | :loom_room | :cellar      | "joist"
  loom_plate     | :loom_room | :attic       | "wall plate"
}

pub fn Site.label(self) -> Text { "{@room.label} {@part}" }

pub fn Room.sites(self) -> List<Site> { Site.all.filter(site => site.room == self) }

pub fn Room.first_site(self) -> Site {
  claim result.room == self

  Site.all[Int(self) * 3]
}

// The other two in its room.
pub fn Site.mates(self) -> (Site, Site) {
  claim result.0 != self and result.1 != self and result.0 != result.1
  claim every other: Site {
    (other.room == @room) == (other == self or other == result.0 or other == result.1)
  }

  first = Int(@room.first_site())
  (Site.all[first + (Int(self) + 1) % 3], Site.all[first + (Int(self) + 2) % 3])
}

test "each room has three timbers, with at least one in its attic and one in its cellar" {
  for room in Room.all {
    levels = room.sites().map(site => site.level)
    expect levels.size == 3 and levels.has(:attic) and levels.has(:cellar)
  }
}
