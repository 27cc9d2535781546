// Work is a test or a repair, and either takes a damper from its thermostat for some minutes. No
// work touches the fan, since only requests may raise the pressure.
import ./places { Percent, Place }

// `openings` has one for each minute. A damper that's told 0 goes only to its minimum.
pub table DamperTest | title: Str  | openings: List<Percent> {
  close              | "Close"     | [0, 0, 0, 0, 0]
  open               | "Open wide" | [100, 100, 100, 100, 100]
  sweep              | "Sweep"     | [0, 30, 40, 50, 60, 70, 80, 90, 100, 100]
  open_all           | "Open all"  | [100, 100, 100, 100, 100]
}

pub const repair_minutes = 30

// A repair holds its damper as Close does, for longer. It doesn't say here what's being repaired,
// so nothing that's worked out from the floor can show whether it's the right repair.
pub type WorkKind = testing(DamperTest) | repairing

pub fn WorkKind.minutes(self) -> Size {
  if self is :testing(test) { test.openings.size } else { repair_minutes }
}

// A test or a repair that's under way.
pub type Work {
  pub readonly kind: WorkKind,
  pub readonly place: Place,
  pub readonly minutes_done: Size = 0,
}

pub fn Work.new(kind: WorkKind, place: Place) -> Work { Work { kind, place } }

pub fn Work.holds(self, place: Place) -> Bool { @kind == :testing(:open_all) or place == @place }

// The opening that a room's damper is held at for the coming minute.
pub fn Work.opening_for(self, place: Place) -> Percent? {
  claim if @kind == :repairing {
    result == if place == @place { some(0) } else { none }
  }

  if not @holds(place) { return none }
  if @kind is :testing(test) { test.openings[@minutes_done] } else { 0 }
}

pub fn Work.minutes_left(self) -> Int { @kind.minutes() - @minutes_done }

pub fn Work.after_minute(self) -> Work? {
  if @minutes_left() > 1 { Work { ..self, minutes_done: @minutes_done + 1 } } else { none }
}
