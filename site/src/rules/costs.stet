// What things cost in fan energy. Each cost is found by running two copies of the floor ahead, one
// with the thing and one without it.
import ./floor { Floor }
import ./movements { Movement }
import ./places { Place }

// The pressure takes over an hour to come down from its highest.
const vote_minutes = 120

// This is long enough for a room to recover from a test.
pub const movement_minutes = 45

// The watt-hours that a room's vote will cost. Two starved rooms would each hide the other's cost,
// since either could hold the fan up alone, so the others are left out of both runs.
pub fn of_vote(floor: Floor, place: Place, starved: [Place]) -> Int {
  var unheard = floor
  for other in starved { unheard.set_excluded(other, true) }
  unheard.set_excluded(place, true)
  var heard = unheard
  heard.set_excluded(place, false)
  watt_hours(energy_ahead(heard, vote_minutes) - energy_ahead(unheard, vote_minutes))
}

// The watt-hours that a test would cost if it began now. It's negative if the test saves energy.
pub fn of_movement(floor: Floor, movement: Movement, place: Place) -> Int {
  var tested = floor
  tested.start_trial(movement, place)
  watt_hours(energy_ahead(tested, movement_minutes) - energy_ahead(floor, movement_minutes))
}

// This is in watt-minutes.
fn energy_ahead(take floor: Floor, minutes: Size) -> Int {
  var total = 0
  for _ in 0..minutes {
    total += floor.air.fan_watts()
    floor.advance()
  }

  total
}

pub fn watt_hours(watt_minutes: Int) -> Int {
  claim (result * 60 - watt_minutes).abs() <= 30

  (watt_minutes + 30).floor_div(60)
}
