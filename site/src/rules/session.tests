import ./room { Room }

type Minutes = Int where 0 <= it <= 20

type Step =
  | wait(Minutes)
  | damage(Place, Fault?)
  | ignore(Ignored)
  | set_lowest(Lowest)
  | exclude(Place, Bool)
  | test(DamperTest, Place)
  | start_repair(Place)
  | finish_repair(Place, Kind)
  | drop_work

fn play(edit session: Session, step: Step) {
  match step {
    :wait(minutes) => session.run(minutes)
    :damage(place, fault) => session.set_fault(place, fault)
    :test(test, place) => session.start_test(test, place)
    :start_repair(place) => session.start_repair(place)
    :finish_repair(place, kind) => _ = session.finish_repair(place, kind)
    :drop_work => session.drop_work()
    :ignore(count) => session.set_ignored(count)
    :set_lowest(lowest) => session.set_lowest(lowest)
    :exclude(place, is_excluded) => session.set_excluded(place, is_excluded)
  }
}

test "a floor that's left alone wastes nothing" {
  var session = Session()
  session.run(300)
  expect session.wasted_watt_minutes == 0
  expect session.history.all(sample => sample.pressure == sample.twin_pressure)
}

test "the history has the last four hours" {
  var session = Session()
  session.run(300)
  expect session.history.map(sample => Int(sample.minute)) == List.filled_by(241, i => 60 + i)
}

test "the waste is the energy used beyond that of a sound floor" {
  var faulty = Floor(), sound = Floor(), expected = 0
  faulty.set_fault(:sales, :crushed(80))
  for _ in 0..90 {
    expected += faulty.air.fan_watts() - sound.air.fan_watts()
    faulty.advance()
    sound.advance()
  }

  expect expected > 0
  expect Session.with_fault(:sales, :crushed(80), 0, 90).wasted_watt_minutes == expected
}

test "nothing that a trainee does can make the simulation run away" (steps: List<Step>) {
  var session = Session()
  for step in steps {
    play(edit session, step)
    expect session.floor.rooms.all(room => 13.0 < room.temperature < 70.0)
    expect session.floor.air.flow.rooms.all(flow => flow > 0)
  }
}

// The milliliters a second that a pressure pushes into a room. This adds up resistances, and calls
// none of the code that it checks.
fn pushed_into(room: Room, pressure: F64) -> F64 {
  blade = if room.fault is some(:stuck(at)) { max(at, room.place.minimum) } else { room.command }
  duct = if room.fault is some(:crushed(lost)) { 100 - lost } else { 100 }
  resistance = ((100.0 / F64(blade)).pow(2.6) + (100.0 / F64(duct)).pow(2.0)) / 2.0
  1000.0 * F64(room.place.rated) * (pressure / 420.0 / resistance).sqrt()
}

test "after any step, each room and leak gets what its pressure pushes" (steps: List<Step>) {
  var session = Session()
  for step in steps {
    play(edit session, step)
    air = session.floor.air
    for room in session.floor.rooms {
      pushed = pushed_into(room, air.pressure_at(room.place))
      expect F64(session.floor.flow_to(room.place)).is_near(pushed, 0.51)
    }

    for joint, pressure in air.pressures {
      expect 0.0 < pressure <= F64(session.floor.controller.pressure)
      expect F64(air.flow.leaks[joint]).is_near(500.0 * pressure.sqrt(), 2.0)
    }
  }
}

// The controller as the page's guide tells it, which calls none of the controller's code.
data Model {
  pressure: Int = 220,
  ignored: Int = 1,
  lowest: Int = 60,
  excluded: [Bool; 12] = [false; 12],
}

// Returns the number of requests that it counted.
fn Model.vote(edit self, floor: Floor) -> Int {
  var count = 0
  for i, room in floor.rooms {
    if @excluded[i] or room.command < 95 { continue }
    count += [50, 70, 95].count(percent => floor.air.flow.rooms[i] * 100 < room.wanted() * percent)
  }

  if count > @ignored {
    @pressure = min(@pressure + min(5 * (count - @ignored), 15), 400)
  } else {
    for _ in 0..4 {
      if @pressure - 1 >= @lowest { @pressure -= 1 }
    }
  }

  count
}

test "the pressure in the ducts follows a plain model of the vote" (steps: List<Step>) {
  var session = Session(), model = Model {}

  // With half of the rooms faulty, most exclusions change the count. With none, most votes trim.
  for i in 0..each(6, 0) { session.set_fault(Place.all[2 * i], :stuck(25 + 5 * i)) }
  for step in steps {
    if step is :set_lowest(lowest) { model.lowest = lowest }
    if step is :ignore(count) { model.ignored = count }
    if step is :exclude(place, is_excluded) { model.excluded[Int(place)] = is_excluded }
    if step is not :wait(_) { play(edit session, step) }
    minutes = if step is :wait(length) { length } else { 1 }
    for _ in 0..minutes {
      expect session.floor.air.pressures[0] == F64(model.pressure)
      count = model.vote(session.floor)
      session.run(1)
      expect session.history.last()?.counted == count
      expect session.floor.controller.pressure == model.pressure
    }
  }
}

test "whatever a trainee does, the twin is a floor that was left alone" (steps: List<Step>) {
  var session = Session(), alone = Floor()
  for step in steps { play(edit session, step) }
  for _ in 0..session.floor.minute { alone.advance() }
  expect session.twin == alone
}

test "a repair takes away only its own kind of fault, and clears its room's readings either way" {
  (fault, kind) = (each(Kind.all).typical, each(Kind.all))
  var session = Session.with_fault(:sales, fault, 0, 30)
  session.start_test(:open_all, :sales)
  session.run(5)
  readings = session.readings_of(:sales)
  session.start_repair(:sales)
  session.run(30)
  expect session.readings_of(:sales) == readings and readings.size == 1

  is_right = fault.kind() == kind
  expect session.finish_repair(:sales, kind) == is_right
  expect session.floor.room(:sales).fault == if is_right { none } else { some(fault) }
  expect session.readings_of(:sales).is_empty() and session.readings_of(:legal).size == 1
  expect session.repaired_at.get(:sales) == 65 and session.repaired_at.size == 1
}
