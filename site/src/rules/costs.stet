// What things cost in fan energy. Each cost is found by running two copies of the floor ahead, one
// with the thing and one without it.
import ./floor { Floor }
import ./places { Place }
import ./work { DamperTest }

// The pressure takes over an hour to come down from its highest.
const vote_minutes = 120

// This is long enough for a room to recover from a test.
pub const test_price_minutes = 45

// The watt-hours that a room's vote will cost. For a sound room that's what excluding it would
// save. Two faulty rooms hide each other's cost if either could hold the fan up alone, so a faulty
// room's vote is also priced with the others hushed.
pub fn of_vote(floor: Floor, place: Place) -> Int {
  added = added_by_vote(floor, place, [])
  if floor.room(place).fault is none { return watt_hours(added) }
  others = Place.all.filter(other => {
    other != place and floor.room(other).fault is not none and not floor.is_excluded(other)
  })

  watt_hours(max(added, added_by_vote(floor, place, others)))
}

// This is in watt-minutes.
fn added_by_vote(floor: Floor, place: Place, hushed: [Place]) -> Int {
  var heard = floor, unheard = floor
  heard.set_excluded(place, false)
  unheard.set_excluded(place, true)
  energy_ahead(heard, vote_minutes, hushed) - energy_ahead(unheard, vote_minutes, hushed)
}

// The watt-hours that a test would cost if it began now. It's negative if the test saves energy.
pub fn of_test(floor: Floor, test: DamperTest, place: Place) -> Int {
  var tested = floor
  tested.start_test(test, place)
  watt_hours(energy_ahead(tested, test_price_minutes) - energy_ahead(floor, test_price_minutes))
}

// This is in watt-minutes.
fn energy_ahead(take floor: Floor, minutes: Size, hushed: [Place] = []) -> Int {
  var total = 0
  for _ in 0..minutes {
    total += floor.air.fan_watts()
    hush(edit floor, hushed)
    floor.advance()
  }

  total
}

// Keeps some rooms from winning the next vote by themselves. Those whose requests fit within the
// ignored number are still counted, since another room may only win with their help.
fn hush(edit floor: Floor, places: [Place]) {
  var spare: Int = floor.controller.ignored
  for place in places {
    requests = floor.requests_from(place)
    fits = requests <= spare
    floor.set_excluded(place, not fits)
    if fits { spare -= requests }
  }
}

pub fn watt_hours(watt_minutes: Int) -> Int {
  claim (result * 60 - watt_minutes).abs() <= 30

  (watt_minutes + 30).floor_div(60)
}
