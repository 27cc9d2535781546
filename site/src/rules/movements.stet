// Test movements, which take a damper from its thermostat for a few minutes. None of them touches
// the fan, since only requests may raise the pressure.
import ./places { Percent, Place }

// `openings` has one for each minute. A damper that's told 0 goes only to its minimum.
pub table Movement | title: Str  | openings: List<Percent> {
  close            | "Close"     | [0, 0, 0, 0, 0]
  open             | "Open wide" | [100, 100, 100, 100, 100]
  sweep            | "Sweep"     | [0, 30, 40, 50, 60, 70, 80, 90, 100, 100]
  open_all         | "Open all"  | [100, 100, 100, 100, 100]
}

pub const repair_minutes = 30

// A repair holds its damper as Close does, for longer. It doesn't say here what's being repaired,
// so nothing that's worked out from the floor can show whether it's the right repair.
pub type Work = testing(Movement) | repairing

pub fn Work.minutes(self) -> Size {
  if self is :testing(movement) { movement.openings.size } else { repair_minutes }
}

// A test or a repair that's under way.
pub type Trial {
  pub readonly work: Work,
  pub readonly place: Place,
  pub readonly minutes_done: Size = 0,
}

pub fn Trial.new(work: Work, place: Place) -> Trial { Trial { work, place } }

pub fn Trial.moves(self, place: Place) -> Bool { @work == :testing(:open_all) or place == @place }

// The opening that a room's damper is held at for the coming minute.
pub fn Trial.opening_for(self, place: Place) -> Percent? {
  claim if @work == :repairing {
    result == if place == @place { some(0) } else { none }
  }

  if not @moves(place) { return none }
  if @work is :testing(movement) { movement.openings[@minutes_done] } else { 0 }
}

pub fn Trial.minutes_left(self) -> Int { @work.minutes() - @minutes_done }

pub fn Trial.after_minute(self) -> Trial? {
  if @minutes_left() > 1 { Trial { ..self, minutes_done: @minutes_done + 1 } } else { none }
}
