import ./controller { Ignored, Lowest }
import ./faults { Kind }
import ./session { Session }

// The watt-hours by which one session's meter ends up ahead of another's.
fn metered(take dearer: Session, take cheaper: Session, minutes: Size) -> F64 {
  dearer.run(minutes)
  cheaper.run(minutes)
  F64(dearer.wasted_watt_minutes - cheaper.wasted_watt_minutes) / 60.0
}

test "a vote costs what excluding the room then saves" {
  voting = Session.with_fault(:sales, :stuck(25), 30, 90)
  var excluded = voting
  excluded.set_excluded(:sales, true)
  cost = of_vote(voting.floor, :sales)
  expect cost > 500 and F64(cost).is_near(metered(voting, excluded, 120), 0.5)
  expect of_vote(excluded.floor, :sales) == cost
}

test "two faulty rooms don't hide each other's cost" {
  var session = Session.with_fault(:sales, :stuck(25), 30, 0)
  session.set_fault(:legal, :crushed(85))
  session.run(90)
  for place in [Place.legal, Place.sales] { expect of_vote(session.floor, place) > 500 }
}

test "a test costs what the meter then shows" {
  test = each(DamperTest.all)
  untested = Session.with_fault(:sales, :heater(2500), 30, 90)
  var tested = untested
  tested.start_test(test, :legal)
  cost = of_test(untested.floor, test, :legal)
  expect F64(cost).is_near(metered(tested, untested, 45), 0.5)
}

test "prices go by the lowest pressure, whether the fan is above it or below" (lowest: Lowest) {
  var session = Session.with_fault(:sales, :stuck(25), 30, each(0, 90))
  session.set_lowest(lowest)
  var excluded = session, tested = session
  excluded.set_excluded(:sales, true)
  tested.start_test(:close, :sales)
  expect F64(of_vote(session.floor, :sales)).is_near(metered(session, excluded, 120), 0.51)
  expect F64(of_test(session.floor, :close, :sales)).is_near(metered(tested, session, 45), 0.51)
}

test "three heaters that each send one request don't hide each other's cost" {
  heated: List<Place> = [:library, :legal, :director]
  var session = Session()
  for place in heated { session.set_fault(place, :heater(2500)) }
  session.run(240)
  expect session.floor.controller.pressure == 400 and session.floor.counted_requests() == 3
  for place in heated { expect of_vote(session.floor, place) > 500 }
}

type Minutes = Int where 0 <= it <= 200

// A floor on which any of the rooms may have been given a fault, some time ago.
data Damage { faults: List<(Place, Kind)>, ignored: Ignored, minutes: Minutes }

fn Damage.session(self) -> Session {
  var session = Session()
  session.set_ignored(@ignored)
  for (place, kind) in @faults { session.set_fault(place, kind.typical) }
  session.run(@minutes)
  session
}

fn saved_by_excluding(session: Session, places: [Place]) -> F64 {
  var excluded = session
  for place in places { excluded.set_excluded(place, true) }
  metered(session, excluded, 120)
}

test "no vote is priced below what excluding its room saves" (damage: Damage) {
  session = damage.session()
  for place in Place.all {
    cost = of_vote(session.floor, place)
    expect F64(cost) >= saved_by_excluding(session, [place]) - 0.5
  }
}

test "a sound room's vote is priced at just the difference that it makes to the meter" (
  damage: Damage,
  excluded: Set<Place>,
  lowest: Lowest?,
  test: (DamperTest, Place)?,
) {
  var session = damage.session()
  for place in excluded { session.set_excluded(place, true) }
  if lowest is some(setting) { session.set_lowest(setting) }
  if test is some((chosen, place)) { session.start_test(chosen, place) }
  for place in Place.all.filter(it => session.floor.room(it).fault is none) {
    var voting = copy session
    voting.set_excluded(place, false)
    expect F64(of_vote(session.floor, place)).is_near(saved_by_excluding(voting, [place]), 0.51)
  }
}

// A floor's own hunting is worth up to about 100 Wh, so this looks only at a waste well above that.
test "when faulty rooms waste much together, one of them is priced high" (damage: Damage) {
  session = damage.session()
  faulty = Place.all.filter(place => session.floor.room(place).fault is not none)
  waste = saved_by_excluding(session, faulty)
  expect waste < 700.0 or faulty.any(place => F64(of_vote(session.floor, place)) > waste / 3.0)
}

test "each of twelve crushed ducts is priced high, however many requests are ignored" {
  faults = Place.all.map(place => (place, Kind.crushed))
  session = Damage { faults, ignored: each(0..=8), minutes: 90 }.session()
  for place in Place.all { expect of_vote(session.floor, place) > 400 }
}

test "two ducts that have only just been crushed are priced high" {
  faults = [(Place.support, Kind.crushed), (Place.sales, Kind.crushed)]
  session = Damage { faults, ignored: 0, minutes: 0 }.session()
  for (place, _) in faults { expect of_vote(session.floor, place) > 500 }
}

test "no sound room is charged for a faulty one" {
  faulty = each(Place.all)
  floor = Session.with_fault(faulty, each(Kind.all).typical, 30, 90).floor
  for place in Place.all { expect (of_vote(floor, place) > 100) == (place == faulty) }
}
