// How the controller works, and the keyboard's shortcuts.
import widgets/dialog
import widgets/shortcuts { Command }
import ../rules/controller { most_response, response_per_request, trim }

pub type Shortcut = pause | skip_hour | exclude | help

pub const commands: List<Command<Shortcut>> = [
  Command { id: :pause, label: "Pause or run", keys: "p" },
  Command { id: :skip_hour, label: "Skip an hour", keys: "h" },
  Command { id: :exclude, label: "Exclude the chosen room, or let it vote", keys: "x" },
  Command { id: :help, label: "Show this guide", keys: "?" },
]

pub view Help(on.close) {
  <dialog.Dialog aria-label="Guide" on.close={on.close()}>
    <div class="stack">
      <div class="row">
        <h2>"Trim and respond"</h2>
        <button class="end" on.click={on.close()}>"Got it"</button>
      </div>
      <p>
        <strong>"Rooms ask. "</strong>
        "A warm room opens its damper for more cool air. If it's wide open and still short, it "
        "sends a request each minute: two if it gets under 70% of the air it wants, and three if "
        "under half."
      </p>
      <p>
        <strong>"The controller counts. "</strong>
        "Each request beyond the number that it ignores adds {response_per_request} Pa, up to "
        "{most_response} Pa a minute. Otherwise it trims {trim} Pa."
      </p>
      <p>
        <strong>"One room can spoil it. "</strong>
        "A faulty room is never satisfied, so the fan races while every other damper throttles it "
        "back. The waste is measured against a sound copy of the floor, which runs alongside."
      </p>
      <p>
        <strong>"You find out why. "</strong>
        "Move a suspect's damper and watch its air. A test can even save energy, since a damper "
        "that's held shut takes less air and sends no requests."
      </p>
      <shortcuts.Sheet commands={commands}/>
    </div>
  </dialog.Dialog>
}
