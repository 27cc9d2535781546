import ./session { Session }
import ./suspects

// The watt-hours by which one session's meter ends up ahead of another's.
fn metered(take dearer: Session, take cheaper: Session, minutes: Size) -> F64 {
  dearer.run(minutes)
  cheaper.run(minutes)
  F64(dearer.wasted_watt_minutes - cheaper.wasted_watt_minutes) / 60.0
}

test "a vote costs what excluding the room then saves" {
  voting = Session.with_fault(:sales, :stuck(25), 30, 90)
  var excluded = voting
  excluded.set_excluded(:sales, true)
  cost = of_vote(voting.floor, :sales, [:sales])
  expect cost > 500 and F64(cost).is_near(metered(voting, excluded, 120), 0.5)
  expect of_vote(excluded.floor, :sales, [:sales]) == cost
}

test "two faulty rooms don't hide each other's cost" {
  var session = Session.with_fault(:sales, :stuck(25), 30, 0)
  session.set_fault(:legal, :crushed(85))
  session.run(90)
  starved = suspects.starved(session.history)
  expect starved == [:legal, :sales]
  for place in starved { expect of_vote(session.floor, place, starved) > 500 }
}

test "a movement costs what the meter then shows" {
  movement = each(Movement.all)
  untested = Session.with_fault(:sales, :heater(2500), 30, 90)
  var tested = untested
  tested.start_trial(movement, :legal)
  cost = of_movement(untested.floor, movement, :legal)
  expect F64(cost).is_near(metered(tested, untested, 45), 0.5)
}

test "three heaters that each send one request don't hide each other's cost" {
  heated: List<Place> = [:library, :legal, :director]
  var session = Session()
  for place in heated { session.set_fault(place, :heater(2500)) }
  session.run(240)
  expect session.floor.controller.pressure == 400 and session.floor.counted_requests() == 3
  for place in heated {
    expect of_vote(session.floor, place, suspects.starved(session.history)) > 500
  }
}
