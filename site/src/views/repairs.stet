// The repairs that a room offers during a service call.
import icons { Icon }
import ../console
import ../rules/faults { Kind }
import ../rules/places { Place }
import ../rules/service { ServiceCall }
import ../rules/work { repair_minutes }
import ../words
import ./fault_heading { FaultHeading }
import ./fault_picker { icon_of }

// A button that's `disabled` would drop the focus. `start_repair` ignores a press during any work.
pub view Repairs(place: Place, call: ServiceCall) {
  <div class="part repairs">
    <FaultHeading>"Repair this room"</FaultHeading>
    <div class="choices">
      for kind in Kind.all {
        <button
          aria-disabled={call.is_busy()}
          class.under-way={call.repair?.kind == kind and call.repair?.place == place}
          on.click={console.start_repair(kind, place)}
        >
          <Icon name={icon_of(kind)}/>{words.repair(kind)}
        </button>
      }
    </div>
    <div class="news">
      <p class="hint repair-progress">
        if call.session.floor.work is some(work) and work.kind == :repairing {
          "Working in {work.place.title}: {work.minutes_left()} min left."
        } else {
          "Each takes {repair_minutes} minutes."
        }
      </p>
      <p class="finished" role="status">
        if call.has_just_repaired() { "Work finished" }
      </p>
    </div>
  </div>
}
