// Where things are in the picture of the house. The plan uses the same distances from west to east.
import ./layout { Room, Site }

pub const picture_width = 1600
pub const picture_height = 740
pub const ceiling = 400
pub const ground = 530
pub const cellar_floor = 676

// A room's walls, and the heights of its roof at each of them. A lean-to has no ridge.
pub data Wing { west: Int, east: Int, west_eave: Int, east_eave: Int, ridge: Int?, depth: Int }

pub table wing(room: Room) -> Wing {
  :dairy     => Wing { west: 250, east: 450, west_eave: 362, east_eave: 292, ridge: none, depth: 330 }
  :kitchen   => Wing { west: 450, east: 730, west_eave: 284, east_eave: 284, ridge: 150, depth: 520 }
  :hall      => Wing { west: 730, east: 1050, west_eave: 216, east_eave: 216, ridge: 56, depth: 460 }
  :parlor    => Wing { west: 1050, east: 1320, west_eave: 278, east_eave: 278, ridge: 146, depth: 500 }
  :loom_room => Wing { west: 1320, east: 1520, west_eave: 286, east_eave: 336, ridge: none, depth: 360 }
}

pub fn Wing.width(self) -> Int { @east - @west }
pub fn Wing.middle(self) -> Int { (@west + @east) / 2 }

// The line of the roof, as the points of a polyline.
pub fn Wing.roof(self) -> Text {
  peak = if @ridge is some(height) { " {@middle()},{height}" } else { "" }
  "{@west},{@west_eave}{peak} {@east},{@east_eave}"
}

pub data Point { x: Int, y: Int }

pub const beam_size = 46
pub const oak_size = 90
pub const oak_middle = Point { x: 168, y: 481 }

// The oak is large, so its close-up is of the quarter that has the measuring line.
pub const oak_quarter = Point { x: 183, y: 466 }

// The middle of each beam's end.
pub table place(site: Site) -> Point {
  :dairy_purlin   => Point { x: 410, y: 344 }
  :dairy_sill     => Point { x: 281, y: 559 }
  :dairy_joist    => Point { x: 352, y: 559 }
  :kitchen_purlin => Point { x: 512, y: 277 }
  :kitchen_ridge  => Point { x: 590, y: 204 }
  :kitchen_joist  => Point { x: 555, y: 559 }
  :hall_purlin    => Point { x: 812, y: 190 }
  :hall_ridge     => Point { x: 890, y: 112 }
  :hall_girder    => Point { x: 950, y: 559 }
  :parlor_sill    => Point { x: 1081, y: 559 }
  :parlor_ridge   => Point { x: 1185, y: 201 }
  :parlor_purlin  => Point { x: 1258, y: 273 }
  :loom_purlin    => Point { x: 1362, y: 332 }
  :loom_joist     => Point { x: 1424, y: 559 }
  :loom_plate     => Point { x: 1491, y: 371 }
}

// Each beam's end is drawn between its own room's walls, and in the attic or cellar that it's in.
claim every site: Site {
  (middle, walls) = (place(site), wing(site.room))
  is_on_level = match site.level {
    :attic => middle.y + beam_size / 2 <= ceiling
    :cellar => ground <= middle.y - beam_size / 2 and middle.y + beam_size / 2 <= cellar_floor
  }

  is_on_level and walls.west <= middle.x - beam_size / 2 and middle.x + beam_size / 2 <= walls.east
}
