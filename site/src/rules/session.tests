type Minutes = Int where 0 <= it <= 20

type Step =
  | wait(Minutes)
  | damage(Place, Fault?)
  | ignore(Ignored)
  | exclude(Place, Bool)
  | move(Movement, Place)

test "a floor that's left alone wastes nothing" {
  var session = Session()
  session.run(300)
  expect session.wasted_watt_minutes == 0
  expect session.history.all(sample => sample.pressure == sample.twin_pressure)
}

test "the history has the last four hours" {
  var session = Session()
  session.run(300)
  expect session.history.map(sample => Int(sample.minute)) == List.filled_by(241, i => 60 + i)
}

test "the waste is the energy used beyond that of a sound floor" {
  var faulty = Floor(), sound = Floor(), expected = 0
  faulty.set_fault(:sales, :crushed(80))
  for _ in 0..90 {
    expected += faulty.air.fan_watts() - sound.air.fan_watts()
    faulty.advance()
    sound.advance()
  }

  expect expected > 0
  expect Session.with_fault(:sales, :crushed(80), 0, 90).wasted_watt_minutes == expected
}

test "nothing that a trainee does can make the simulation run away" (steps: List<Step>) {
  var session = Session()
  for step in steps {
    match step {
      :wait(minutes) => session.run(minutes)
      :damage(place, fault) => session.set_fault(place, fault)
      :move(movement, place) => session.start_trial(movement, place)
      :ignore(count) => session.set_ignored(count)
      :exclude(place, is_excluded) => session.set_excluded(place, is_excluded)
    }

    expect session.floor.rooms.all(room => 13.0 < room.temperature < 70.0)
    expect session.floor.air.flow.rooms.all(flow => flow > 0)
  }
}
