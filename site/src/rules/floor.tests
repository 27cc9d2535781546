import ./faults { Kind }

fn run(edit floor: Floor, minutes: Int) {
  for _ in 0..minutes { floor.advance() }
}

test "a sound floor keeps every room comfortable all day, on a low pressure" {
  var floor = Floor()
  run(edit floor, 40)
  for _ in 0..600 {
    floor.advance()
    expect 100 < floor.controller.pressure < 180
    expect floor.rooms.all(room => room.comfort() == :comfortable)
  }
}

test "any fault in any room drives the fan, and no other room asks" {
  place = each(Place.all)
  var floor = Floor()
  floor.set_fault(place, each(Kind.all).typical)
  run(edit floor, 120)
  expect floor.controller.pressure > 220
  expect floor.ballots().filter(ballot => ballot.requests > 0).map(ballot => ballot.place)
    == [place]
}

test "excluding the faulty room lets the pressure down, and leaves the room hot and asking" {
  var floor = Floor()
  floor.set_fault(:boardroom, :stuck(25))
  run(edit floor, 90)
  expect floor.controller.pressure == 400
  floor.set_excluded(:boardroom, true)
  run(edit floor, 90)
  expect floor.controller.pressure < 160
  expect floor.room(:boardroom).comfort() == :hot and floor.requests_from(:boardroom) == 3
  expect floor.flow_to(:boardroom) > 0
}

test "ignoring too many requests leaves sound rooms short" {
  var floor = Floor(), usual = Floor()
  floor.set_ignored(8)
  run(edit floor, 240)
  run(edit usual, 240)
  expect floor.controller.pressure < usual.controller.pressure - 15
  expect floor.ballots().count(ballot => ballot.requests > 0) >= 5
}

test "a repaired room recovers" {
  var floor = Floor()
  floor.set_fault(:studio, :crushed(85))
  run(edit floor, 200)
  floor.set_fault(:studio, none)
  run(edit floor, 120)
  expect floor.room(:studio).comfort() == :comfortable and floor.controller.pressure < 180
}

test "a fault changes the air at once" {
  var floor = Floor()
  before = floor.flow_to(:legal)
  floor.set_fault(:legal, :crushed(85))
  expect floor.flow_to(:legal) * 2 < before
}

test "a repair brings back the air that there was before the fault" {
  var floor = Floor()
  run(edit floor, 10)
  before = floor.air
  floor.set_fault(:legal, each(Kind.all).typical)
  floor.set_fault(:legal, none)
  expect floor.air == before and floor.air.pressures[0] == 180.0
}

test "each excluded room stops at its own minimum, whether it's closed or stuck shut" {
  place = each(Place.all)
  minimum = [15, 15, 15, 25, 15, 20, 25, 20, 20, 20, 25, 15][Int(place)]
  var floor = Floor()
  floor.set_excluded(place, true)
  floor.start_test(:close, place)
  run(edit floor, 3)
  least_air = floor.flow_to(place)
  expect floor.room(place).opening() == minimum and least_air > 15_000
  floor.set_fault(place, :stuck(0))
  expect floor.room(place).opening() == minimum and floor.flow_to(place) == least_air
}

test "with every room excluded, the fan idles and each of them still gets air" {
  var floor = Floor()
  for place in Place.all {
    floor.set_excluded(place, true)
    floor.set_fault(place, :stuck(0))
  }

  run(edit floor, 120)
  expect floor.controller.pressure == 60 and floor.counted_requests() == 0
  for place in Place.all {
    expect floor.flow_to(place) > 8000
    expect floor.room(place).comfort() == :hot and floor.requests_from(place) == 3
  }
}

test "a repair holds its room's damper as six Closes in a row would, and then lets it go" {
  var repaired = Floor()
  repaired.set_fault(:sales, each(Kind.all).typical)
  run(edit repaired, 60)
  var closed = copy repaired
  repaired.start_repair(:sales)
  for _ in 0..6 {
    closed.start_test(:close, :sales)
    run(edit closed, 5)
  }

  run(edit repaired, 29)
  expect repaired.work?.minutes_left() == 1
  run(edit repaired, 1)
  expect repaired == closed and repaired.room(:sales).command == 20
}

test "a test can't interrupt a repair, nor a repair a test" {
  var repaired = Floor(), tested = Floor()
  repaired.start_repair(:sales)
  repaired.start_test(:sweep, :legal)
  expect repaired.work == Work(:repairing, :sales)
  tested.start_test(:sweep, :legal)
  tested.start_repair(:sales)
  expect tested.work == Work(:testing(:sweep), :legal)
}
