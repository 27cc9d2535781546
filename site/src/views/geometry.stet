// Where things are on the floor plan. The trunk runs along y = 0, from the fan at the left.
import ../rules/places { Place }

pub const room_width = 152
pub const room_depth = 166
pub const half_corridor = 50
pub const west_wall = 122
pub const fan_x = 56

const rooms_a_side = 6

pub fn is_north(place: Place) -> Bool { Int(place) < rooms_a_side }

pub fn left_of(place: Place) -> Int { west_wall + Int(place) % rooms_a_side * room_width }

pub fn middle_of(place: Place) -> Int { left_of(place) + room_width / 2 }

pub fn top_of(place: Place) -> Int {
  if is_north(place) { -half_corridor - room_depth } else { half_corridor }
}

// The y that's a distance from the trunk, on a room's side of it.
pub fn toward(place: Place, distance: Int) -> Int {
  if is_north(place) { -distance } else { distance }
}

// The trunk's junctions count from 0, and each is in line with the wall between two rooms.
pub fn junction_x(junction: Int) -> Int { west_wall + (2 * junction + 1) * room_width }

pub fn junction_of(place: Place) -> Int { Int(place) % rooms_a_side / 2 }
