// What a trainee can do to a room.
import ./places { Percent }

// How much of a duct's cross-section is lost, in percent.
pub type Crush = Int where 0 <= it <= 85
pub type HeaterWatts = Int where 0 <= it <= 5000

pub type Fault = stuck(opening: Percent) | crushed(lost: Crush) | heater(watts: HeaterWatts)

pub table Kind | title: Str     | typical: Fault {
  stuck        | "Stuck damper" | :stuck(25)
  crushed      | "Crushed duct" | :crushed(85)
  heater       | "Heater"       | :heater(2500)
}

pub fn Fault.kind(self) -> Kind {
  match self {
    :stuck(_) => :stuck
    :crushed(_) => :crushed
    :heater(_) => :heater
  }
}
