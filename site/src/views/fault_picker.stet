// The controls that give a room a fault, set how bad it is, and repair it.
import icons { Icon }
import ../console
import ../rules/faults { Fault, Kind }
import ../rules/places { Place }
import ./fault_heading { FaultHeading }
import ./slider { Slider }

pub table icon_of(kind: Kind) -> icons.Drawing {
  :stuck   => icons.lock
  :crushed => icons.fold_horizontal
  :heater  => icons.flame
}

table verb_for(kind: Kind) -> Str {
  :stuck   => "Stick the damper"
  :crushed => "Crush the duct"
  :heater  => "Add a heater"
}

pub view FaultPicker(place: Place) {
  live fault = console.floor.room(place).fault

  fn has(kind: Kind) -> Bool { @fault?.kind() == kind }

  fn repair() {
    console.set_fault(place, none)
    fault_heading.focus()
  }

  <div class="part">
    <FaultHeading>"Break this room"</FaultHeading>
    <div class="choices">
      for kind in Kind.all {
        <button
          aria-pressed={has(kind)}
          on.click={if not has(kind) { console.set_fault(place, kind.typical) }}
        >
          <Icon name={icon_of(kind)}/>{verb_for(kind)}
        </button>
      }
    </div>
    if @fault is some(fault) {
      <div class="severity">
        <Severity
          fault={fault}
          minimum={place.minimum}
          on.change={console.set_fault(place, value)}
        />
        <button on.click={repair()}>
          <Icon name={icons.wrench}/>"Repair"
        </button>
      </div>
    }
  </div>
}

view Severity(fault: Fault, minimum: Int, on.change: Fault) {
  <label>
    match fault {
      :stuck(opening) => {
        "Stuck {opening}% open"
        <Slider
          aria-label="Stuck opening"
          min={minimum}
          max="100"
          step="5"
          setting={opening}
          on.slide={on.change(:stuck(value))}
        />
      }
      :crushed(lost) => {
        "Crushed by {lost}%"
        <Slider
          aria-label="Crush"
          min="30"
          max="85"
          step="5"
          setting={lost}
          on.slide={on.change(:crushed(value))}
        />
      }
      :heater(watts) => {
        "Heating at {watts.with_commas()} W"
        <Slider
          aria-label="Heater power"
          min="500"
          max="4000"
          step="250"
          setting={watts}
          on.slide={on.change(:heater(value))}
        />
      }
    }
  </label>
}
