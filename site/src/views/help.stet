// How the controller and service calls work, and the keyboard's shortcuts.
import widgets/dialog
import widgets/shortcuts { Command }
import ../rules/controller { least_pressure, most_response, response_per_request, trim }
import ../rules/exercises { arrival_minute }
import ../rules/reports { pressure_margin }
import ../rules/service { deadline_minute }
import ../rules/work { repair_minutes }
import ../words

pub type Shortcut = pause | skip_hour | exclude | help

pub const commands: List<Command<Shortcut>> = [
  Command { id: :pause, label: "Pause or run", keys: "p" },
  Command { id: :skip_hour, label: "Skip an hour", keys: "h" },
  Command { id: :exclude, label: "Exclude the chosen room, or let it vote", keys: "x" },
  Command { id: :help, label: "Show this guide", keys: "?" },
]

pub view Help(on.close) {
  <dialog.Dialog aria-label="Guide" on.close={on.close()}>
    <div class="stack">
      <div class="row">
        <h2>"Trim and respond"</h2>
        <button class="end" on.click={on.close()}>"Got it"</button>
      </div>
      <p>
        <strong>"Rooms ask. "</strong>
        "A warm room opens its damper for more cool air. If it's wide open and still short, it "
        "sends a request each minute: two if it gets under 70% of the air it wants, and three if "
        "under half."
      </p>
      <p>
        <strong>"The controller counts. "</strong>
        "Each request beyond the number that it ignores adds {response_per_request} Pa, up to "
        "{most_response} Pa a minute. Otherwise it trims {trim} Pa."
      </p>
      <p>
        <strong>"One room can spoil it. "</strong>
        "A faulty room is never satisfied, so the fan races while every other damper throttles it "
        "back. The waste is measured against a sound copy of the floor, which runs alongside."
      </p>
      <p>
        <strong>"So can a setting. "</strong>
        "Trimming ends at the lowest pressure, which begins at {least_pressure} Pa. Turn it up to "
        "quiet a complaint, and the fan wastes energy with no room to blame. It never raises the "
        "pressure by itself, and it can't be changed during a call."
      </p>
      <p>
        <strong>"You find out why. "</strong>
        "Move a suspect's damper and watch its air. A test can even save energy, since a damper "
        "that's held shut takes less air and sends no requests."
      </p>
      <shortcuts.Sheet commands={commands}/>
      <ServiceCallGuide/>
    </div>
  </dialog.Dialog>
}

view ServiceCallGuide() {
  <h2>"Service calls"</h2>
  <p>
    <strong>"You get a job. "</strong>
    "Draw one under Service call, or open an instructor's link. You arrive at "
    "{words.time_of_day(arrival_minute)} to up to three hidden faults, and whatever settings were "
    "left behind. Tests plot their readings, and it's up to you to read them."
  </p>
  <p>
    <strong>"Repairs take time. "</strong>
    "Each takes {repair_minutes} minutes, with the room's damper at its minimum, and one repair or "
    "test runs at a time. Nothing tells you whether it was the right one, so check your work."
  </p>
  <p>
    <strong>"Sign off by {words.time_of_day(deadline_minute)}. "</strong>
    "The call ends by itself then, and unfinished work is dropped. Opening this guide pauses a "
    "call's clock until you start it again. You pass if all of these hold."
  </p>
  <ol>
    <li>"No fault is left."</li>
    <li>"No repair was needless."</li>
    <li>"No room is excluded."</li>
    <li>"At most one request is ignored."</li>
    <li>"Every room is comfortable."</li>
    <li>"The pressure is less than the sound floor's plus {pressure_margin} Pa."</li>
  </ol>
  <p>
    <strong>"To set a job for a class, "</strong>
    "give the floor its faults and settings, and choose Set this floor as a job."
  </p>
}
