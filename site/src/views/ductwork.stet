// The fan, the ducts and the dampers, as they're drawn over the floor plan.
import ../rules/airflow { Flow, liters }
import ../rules/ducts { Air, first_fork }
import ../rules/floor { Floor, starting_pressure }
import ../rules/places { Place }
import ./geometry { fan_x, junction_of, junction_x, middle_of, toward }

// These are distances from the trunk.
const fork_at = 34
pub const damper_at = 72
const outlet_at = 94

data Run { path: Text, flow: Flow }

fn runs_of(air: Air) -> List<Run> {
  var runs = List<Run>()
  for junction in 0..3 {
    x = junction_x(junction)
    start = if junction == 0 { fan_x } else { junction_x(junction - 1) }
    north = first_fork + junction
    runs.push(Run { path: "M{start} 0H{x}", flow: air.arriving_at(junction + 1) })
    runs.push(Run { path: "M{x} 0V{-fork_at}", flow: air.arriving_at(north) })
    runs.push(Run { path: "M{x} 0V{fork_at}", flow: air.arriving_at(north + 3) })
  }

  for i, place in Place.all {
    fork = "M{junction_x(junction_of(place))} {toward(place, fork_at)}"
    path = "{fork}H{middle_of(place)}V{toward(place, outlet_at)}"
    runs.push(Run { path, flow: air.flow.rooms[i] })
  }

  runs
}

// A duct is drawn as wide as the air in it, so the widths at a fork add up as the air does.
fn Run.width(self) -> F64 { (F64(@flow) / 50_000.0).round_to(1) }

pub view Ductwork(floor: Floor, hides_faults: Bool) {
  live runs = runs_of(floor.air)

  <g class="ductwork" aria-hidden="true">
    for i, run in @runs key i {
      <path class="wall" d={run.path} stroke-width={run.width() + 7.0}/>
    }
    for i, run in @runs key i {
      <path class="air" d={run.path} stroke-width={run.width()}/>
    }
    for i, run in @runs key i {
      <path class="motion" d={run.path} stroke-width={run.width()}/>
    }
    for room in floor.rooms key room.place {
      opening = if hides_faults { room.command } else { room.opening() }
      <Outlet place={room.place} opening={opening} flow={floor.flow_to(room.place)}/>
    }
    <Fan pressure={floor.controller.pressure} flow={floor.air.flow.fan}/>
  </g>
}

// The blade lies along the duct when it's wide open, and across it when it's shut.
view Outlet(place: Place, opening: Int, flow: Flow) {
  strength = min(F64(liters(flow)) / F64(place.rated) * 1.6, 1.0)

  <g transform="translate({middle_of(place)}) scale(1 {toward(place, 1)})" data-outlet={place.name}>
    <g class="plume" transform="translate(0 {outlet_at})" opacity={strength.round_to(2)}>
      <path d="M-15 10q15 9 30 0"/>
      <path d="M-23 15q23 14 46 0"/>
      <path d="M-31 20q31 19 62 0"/>
    </g>
    <path class="diffuser" d="M-7 {outlet_at - 3}h14l7 9h-28z"/>
    <g transform="translate(0 {damper_at})">
      <circle class="housing" r="13"/>
      <path class="blade" d="M-10 0h20" transform="rotate({opening * 90 / 100})"/>
    </g>
  </g>
}

// A sound floor's fan only comes down from where its day began, so one that's above that is racing.
view Fan(pressure: Int, flow: Flow) {
  <g class="fan" class.racing={pressure > starting_pressure} transform="translate({fan_x})">
    <text y="-62" class="reading">"{pressure} Pa"</text>
    <circle class="housing" r="46"/>
    <g class="wheel">
      for blade in 0..6 {
        <path d="M0 0C-4-14-8-34 6-38C20-36 16-14 0 0" transform="rotate({blade * 60})"/>
      }
    </g>
    <circle class="housing" r="7"/>
    <text y="72">"{liters(flow).with_commas()} L/s"</text>
  </g>
}
