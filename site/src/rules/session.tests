import ./room { Room }

type Minutes = Int where 0 <= it <= 20

type Step =
  | wait(Minutes)
  | damage(Place, Fault?)
  | ignore(Ignored)
  | exclude(Place, Bool)
  | move(Movement, Place)

fn play(edit session: Session, step: Step) {
  match step {
    :wait(minutes) => session.run(minutes)
    :damage(place, fault) => session.set_fault(place, fault)
    :move(movement, place) => session.start_trial(movement, place)
    :ignore(count) => session.set_ignored(count)
    :exclude(place, is_excluded) => session.set_excluded(place, is_excluded)
  }
}

test "a floor that's left alone wastes nothing" {
  var session = Session()
  session.run(300)
  expect session.wasted_watt_minutes == 0
  expect session.history.all(sample => sample.pressure == sample.twin_pressure)
}

test "the history has the last four hours" {
  var session = Session()
  session.run(300)
  expect session.history.map(sample => Int(sample.minute)) == List.filled_by(241, i => 60 + i)
}

test "the waste is the energy used beyond that of a sound floor" {
  var faulty = Floor(), sound = Floor(), expected = 0
  faulty.set_fault(:sales, :crushed(80))
  for _ in 0..90 {
    expected += faulty.air.fan_watts() - sound.air.fan_watts()
    faulty.advance()
    sound.advance()
  }

  expect expected > 0
  expect Session.with_fault(:sales, :crushed(80), 0, 90).wasted_watt_minutes == expected
}

test "nothing that a trainee does can make the simulation run away" (steps: List<Step>) {
  var session = Session()
  for step in steps {
    play(edit session, step)
    expect session.floor.rooms.all(room => 13.0 < room.temperature < 70.0)
    expect session.floor.air.flow.rooms.all(flow => flow > 0)
  }
}

// The milliliters a second that a pressure pushes into a room. This adds up resistances, and calls
// none of the code that it checks.
fn pushed_into(room: Room, pressure: F64) -> F64 {
  blade = if room.fault is some(:stuck(at)) { max(at, room.place.minimum) } else { room.command }
  duct = if room.fault is some(:crushed(lost)) { 100 - lost } else { 100 }
  resistance = ((100.0 / F64(blade)).pow(2.6) + (100.0 / F64(duct)).pow(2.0)) / 2.0
  1000.0 * F64(room.place.rated) * (pressure / 420.0 / resistance).sqrt()
}

test "after any step, each room and leak gets what its pressure pushes" (steps: List<Step>) {
  var session = Session()
  for step in steps {
    play(edit session, step)
    air = session.floor.air
    for room in session.floor.rooms {
      pushed = pushed_into(room, air.pressure_at(room.place))
      expect F64(session.floor.flow_to(room.place)).is_near(pushed, 0.51)
    }

    for joint, pressure in air.pressures {
      expect 0.0 < pressure <= F64(session.floor.controller.pressure)
      expect F64(air.flow.leaks[joint]).is_near(500.0 * pressure.sqrt(), 2.0)
    }
  }
}
