// Test movements, which take a damper from its thermostat for a few minutes. None of them touches
// the fan, since only requests may raise the pressure.
import ./places { Percent, Place }

// `openings` has one for each minute. A damper that's told 0 goes only to its minimum.
pub table Movement | title: Str  | openings: List<Percent> {
  close            | "Close"     | [0, 0, 0, 0, 0]
  open             | "Open wide" | [100, 100, 100, 100, 100]
  sweep            | "Sweep"     | [0, 30, 40, 50, 60, 70, 80, 90, 100, 100]
  open_all         | "Open all"  | [100, 100, 100, 100, 100]
}

// A movement that's under way.
pub type Trial {
  pub readonly movement: Movement,
  pub readonly place: Place,
  pub readonly minutes_done: Size = 0,
}

pub fn Trial.new(movement: Movement, place: Place) -> Trial { Trial { movement, place } }

pub fn Trial.moves(self, place: Place) -> Bool { @movement == :open_all or place == @place }

// The opening that a room's damper is held at for the coming minute.
pub fn Trial.opening_for(self, place: Place) -> Percent? {
  if @moves(place) { @movement.openings[@minutes_done] } else { none }
}

pub fn Trial.minutes_left(self) -> Int { @movement.openings.size - @minutes_done }

pub fn Trial.after_minute(self) -> Trial? {
  if @minutes_left() > 1 { Trial { ..self, minutes_done: @minutes_done + 1 } } else { none }
}
