fn library_at(temperature: F64) -> Room { Room { place: :library, temperature } }

test "the thermostat asks for between a fifth and all of the rated flow" {
  expect [15.0, 21.5, 22.75, 24.0, 35.0].map(degrees => Int(library_at(degrees).wanted()))
    == [40_000, 40_000, 120_000, 200_000, 200_000]
}

test "a room asks more the shorter of air it is, but only once it has opened up" {
  expect [0, 49, 50, 69, 70, 94, 95, 200].map(flow => Int(requests_for(95, flow, 100)))
    == [3, 3, 2, 2, 1, 1, 0, 0]
  expect requests_for(94, 0, 100) == 0
}

test "comfort follows the temperature as it's shown" {
  expect [20.44, 20.46, 24.04, 24.06, 26.04, 26.06].map(degrees => library_at(degrees).comfort())
    == [:cold, :comfortable, :comfortable, :warm, :warm, :hot]
}

test "a minute's heat is what the room gains, less what the air and the walls take" {
  // At 15:00 the library makes 1,100 W. At 25 degrees its walls take 140 W, and 100 L/s take
  // 1,440 W. It takes 300 kJ to warm it by a degree.
  var room = library_at(25.0)
  expect room.after_minute(420, 100_000, none).temperature.is_near(24.904, 1e-9)
  room.set_fault(:heater(2000))
  expect room.after_minute(420, 100_000, none).temperature.is_near(25.304, 1e-9)
}

test "the damper opens when air is short, and closes when there's too much" {
  room = library_at(22.75)
  expect [96_000, 120_000, 144_000].map(flow => Int(room.after_minute(0, flow, none).command))
    == [55, 50, 45]
}

test "neither a test nor a fault shuts a damper past its minimum" {
  var room = Room(:boardroom)
  expect room.after_minute(0, 0, 0).opening() == 25
  room.set_fault(:stuck(0))
  expect room.opening() == 25
}

test "a stuck blade ignores its command" {
  var room = Room(:legal)
  room.set_fault(:stuck(30))
  moved = room.after_minute(0, 0, 100)
  expect moved.command == 100 and moved.opening() == 30
}

test "a crushed duct resists by the square of what's left of it" {
  // Half of a duct resists four times as much, so the whole path resists 2.5 times as much.
  expect passed_share(100) == 1.0
  expect passed_share(100, crushed: 50).is_near(0.632, 0.001)
}
