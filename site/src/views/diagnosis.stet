// Naming a mystery's fault, and hearing how it went.
import icons { Icon }
import widgets/dialog
import ../console { Debrief }
import ../rules/faults { Kind }
import ../rules/mystery { Guess }
import ../rules/places { Place }
import ../words
import ./fault_heading { FaultHeading }
import ./fault_picker { icon_of }

pub view Diagnosis(place: Place, wrong_guesses: List<Guess>) {
  <div class="part">
    <FaultHeading>"What's wrong with this room?"</FaultHeading>
    <div class="choices">
      for kind in Kind.all {
        guess = Guess { place, kind }
        <button aria-disabled={wrong_guesses.has(guess)} on.click={console.make_guess(guess)}>
          <Icon name={icon_of(kind)}/>{kind.title}
        </button>
      }
    </div>
    <div class="row">
      <p class="miss" role="status">
        if wrong_guesses.last() is some(guess) {
          "No {guess.kind.title.lower_ascii()} in {guess.place.title}."
        }
      </p>
      <button class="small ghost end" on.click={console.give_up()}>"Give up"</button>
    </div>
  </div>
}

table telltale(kind: Kind) -> Str {
  :stuck   => "A stuck damper passes the same air whatever it's told, so a sweep draws a flat line."
  :crushed => "Behind a crushed duct the air still follows the damper, but it levels off far too low."
  :heater  => "With a heater the damper and duct pass every test, and the room is warm on plenty of air."
}

// The button that ended the mystery has gone, so the debrief can't give the focus back to it.
fn close() {
  console.close_debrief()
  fault_heading.focus()
}

fn start_another() {
  console.start_mystery()
  fault_heading.focus()
}

pub view DebriefDialog(debrief: Debrief) {
  (place, fault) = (debrief.mystery.place, debrief.mystery.fault)

  <dialog.Dialog aria-label="How it went" on.close={close()}>
    <div class="stack debrief">
      <h2 class.solved={debrief.is_solved}>
        if debrief.is_solved { "Found and repaired" } else { "Here's what it was" }
      </h2>
      <p><strong>"{place.title} had {words.fault(fault)}."</strong>" {telltale(fault.kind())}"</p>
      <dl>
        <div><dt>"Minutes"</dt><dd>"{debrief.minutes}"</dd></div>
        <div><dt>"Wrong calls"</dt><dd>"{debrief.mystery.wrong_guesses.size}"</dd></div>
        <div><dt>"Tests"</dt><dd>"{debrief.test_costs.size}"</dd></div>
        <div><dt>"Their price"</dt><dd>{words.energy(debrief.test_costs.sum())}</dd></div>
      </dl>
      <div class="row">
        <button class="end" on.click={close()}>"Back to the floor"</button>
        <button class="primary" on.click={start_another()}>"Another mystery"</button>
      </div>
    </div>
  </dialog.Dialog>
}
