type Pascals = Int where 50 <= it <= 500

fn outlets_from(sizes: [u8]) -> List<F64> { sizes.map(size => F64(size) / 10.0) }

// Adds up, in liters a second, all the air that ends at a joint or beyond it.
fn passing(air: Air, joint: Int) -> F64 {
  var total = F64(air.flow.leaks[joint]) / 1000.0
  for room, flow in air.flow.rooms {
    if [4, 4, 5, 5, 6, 6, 7, 7, 8, 8, 9, 9][room] == joint { total += F64(flow) / 1000.0 }
  }

  for i, duct in mains {
    if duct.from == joint { total += passing(air, i + 1) }
  }

  total
}

// The account balances whatever the physics says, so an error there would show up as a false leak.
test "each joint leaks what its pressure pushes out" (pressure: Pascals, sizes: [u8; 12]) {
  air = solve(pressure, outlets_from(sizes))
  for joint, leak in air.flow.leaks {
    expect F64(leak).is_near(500.0 * air.pressures[joint].sqrt(), 2.0)
  }
}

test "each duct loses pressure by the square of its flow" (pressure: Pascals, sizes: [u8; 12]) {
  air = solve(pressure, outlets_from(sizes))
  expect air.pressures[0] == F64(pressure)
  for i, duct in mains {
    lost = air.pressures[duct.from] - air.pressures[i + 1]
    expect lost.is_near((passing(air, i + 1) / duct.conductance).powi(2), 0.01)
  }
}

test "each room gets what its pressure pushes in" (pressure: Pascals, sizes: [u8; 12]) {
  outlets = outlets_from(sizes)
  air = solve(pressure, outlets)
  for room, place in Place.all {
    expected = 1000.0 * outlets[room] * air.pressure_at(place).sqrt()
    expect F64(air.flow.rooms[room]).is_near(expected, 0.51)
  }
}

test "the air at a joint is all that ends there or beyond it" {
  air = solve(200, List.filled_by(12, room => F64(room + 1)))
  (rooms, leaks) = (air.flow.rooms, air.flow.leaks)
  expect air.arriving_at(0) == air.flow.fan
  expect air.arriving_at(3)
    == rooms[4] + rooms[5] + rooms[10] + rooms[11] + leaks[3] + leaks[6] + leaks[9]
}

test "shutting one room sends more air to every other" {
  var outlets = List.filled(12, 10.0)
  before = solve(200, outlets).flow
  outlets[0] = 0.0
  after = solve(200, outlets).flow
  expect after.rooms[0] == 0 and after.fan < before.fan
  for room in 1..12 { expect after.rooms[room] > before.rooms[room] }
}

test "the fan's power is its flow times its whole pressure, over its efficiency" {
  // The filter takes 100 Pa at 1,400 L/s, and 1.4 * (200 + 100) / 0.6 is 700.
  expect Air { flow: Airflow(1_400_000, [], 0), pressures: [200.0] }.fan_watts() == 700
}
