// The twelve rooms of the office floor, as they were designed.

// A damper's opening, where 100 is wide open.
pub type Percent = Int where 0 <= it <= 100

// The first six run from the fan along the north side, and the rest along the south side.
// `rated` is the most air that a room ever asks for, in liters a second. `minimum` is the least
// that its damper may open, for fresh air. `busiest` is the hour when it makes the most heat.
pub table Place | title: Str   | rated: Int | minimum: Percent | busiest: Int {
  reception     | "Reception"  | 240        | 15               | 9
  accounts      | "Accounts"   | 260        | 15               | 11
  library       | "Library"    | 200        | 15               | 15
  boardroom     | "Boardroom"  | 340        | 25               | 11
  legal         | "Legal"      | 200        | 15               | 14
  studio        | "Studio"     | 300        | 20               | 15
  kitchen       | "Kitchen"    | 280        | 25               | 13
  sales         | "Sales"      | 360        | 20               | 14
  support       | "Support"    | 320        | 20               | 12
  print_room    | "Print room" | 200        | 20               | 16
  classroom     | "Classroom"  | 340        | 25               | 10
  director      | "Director"   | 220        | 15               | 13
}

pub const room_count = 12
