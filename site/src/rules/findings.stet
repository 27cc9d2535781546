// What the tests have shown about a room. This goes only by what a technician could measure, and
// never looks at the fault itself.
import ./floor { Floor }
import ./places { Percent, Place }
import ./room { passed_share, wide_open_conductance }

// Two shares count as the same if they're within this part of each other.
const tolerance = 0.04

// `share` is the air that came through, as a part of what a sound, wide open room would get. That
// makes readings comparable, whatever the pressure was when each was taken.
pub data Reading { place: Place, command: Percent, share: F64 }

pub fn take_reading(floor: Floor, place: Place) -> Reading {
  wide_open = wide_open_conductance(place) * floor.air.pressure_at(place).sqrt()
  share = F64(floor.flow_to(place)) / 1000.0 / wide_open
  Reading { place, command: floor.room(place).command, share }
}

fn Reading.against_sound(self) -> F64 { @share / passed_share(@command) }

pub type Finding = untested | normal_so_far | restricted | stuck | crushed | sound

// Judges the readings of one room.
pub fn judge(readings: [Reading]) -> Finding {
  first = readings.first() else return :untested

  // No crush lets extra air through, so the blade must be further open than it was told.
  if readings.any(reading => reading.against_sound() > 1.0 + tolerance) { return :stuck }

  is_short = readings.any(reading => reading.against_sound() < 1.0 - tolerance)
  if not has_both_ends(readings) {
    return if is_short { :restricted } else { :normal_so_far }
  }

  is_flat = readings.all(reading => reading.share.is_near(first.share, tolerance * first.share))
  if is_flat { :stuck } else if is_short { :crushed } else { :sound }
}

fn has_both_ends(readings: [Reading]) -> Bool {
  readings.any(reading => reading.command == reading.place.minimum)
    and readings.any(reading => reading.command == 100)
}
