// The strip that shows a service call's deadline, and ends the call.
import ../console
import ../rules/service { ServiceCall, deadline_minute }
import ../words

pub view CallBar(call: ServiceCall) {
  <section class="call-bar" aria-label="The service call">
    <p>
      <strong>"Sign off by {words.time_of_day(deadline_minute)}"</strong>
      " "
      <span class="time-left">"({deadline_minute - call.session.floor.minute} min left)"</span>
    </p>
    <p class="hint">"Repair each hidden fault, undo any workaround, and let the floor recover."</p>
    <button
      aria-disabled={call.is_busy()}
      data-tip={
        if call.is_busy() {
          "The work has to finish first."
        } else {
          "End the call, and see its report."
        }
      }
      on.click={console.sign_off()}
    >
      "Sign off"
    </button>
  </section>
}
