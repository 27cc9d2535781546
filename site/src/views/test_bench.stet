// The test movements for one room, with their costs and what they've found.
import ../console
import ../rules/costs
import ../rules/findings { Finding }
import ../rules/movements { Movement }
import ../rules/places { Place }
import ../words
import ./response_curve { ReadingList, ResponseCurve }

table purpose(movement: Movement) -> Str {
  :close    => "Holds the damper at its minimum for 5 minutes."
  :open     => "Holds the damper wide open for 5 minutes."
  :sweep    => "Steps the damper from its minimum to wide open in 10 minutes."
  :open_all => "Opens every damper on the floor for 5 minutes, and reads all twelve rooms."
}

table wording(finding: Finding) -> (Str, Str) {
  :untested      => ("Not tested yet.", "Move the damper, and see whether the air follows the line.")
  :normal_so_far => ("Normal so far.", "The blade could be stuck just there, so try the other end.")
  :restricted    => ("Too little air.", "It's the damper or the duct. The other end will tell which.")
  :stuck         => ("The damper is stuck.", "The air doesn't follow what the damper is told.")
  :crushed       => ("The duct is crushed.", "The air follows the damper, but levels off too low.")
  :sound         => ("Damper and duct are sound.", "If the room stays warm, look for a source of heat.")
}

pub view TestBench(place: Place) {
  live readings = console.session.readings_of(place)
  live finding = findings.judge(@readings)

  <div class="part">
    <h3>"Test its damper"</h3>
    <div class="movements">
      for movement in Movement.all { <MovementButton movement={movement} place={place}/> }
    </div>
    <p class="hint progress">
      if console.floor.trial is some(trial) and trial.work == :repairing {
        "Tests have to wait for the repair."
      } else if console.floor.trial is some(trial) {
        target = if trial.work == :testing(:open_all) { "every room" } else { trial.place.title }
        "Testing {target}: {trial.minutes_left()} min left."
      } else {
        "Prices are the fan's energy over the next {costs.movement_minutes} minutes."
      }
    </p>
    <ResponseCurve readings={@readings} minimum={place.minimum}/>
    if console.service_call is none {
      (verdict, reason) = wording(@finding)
      <p class="finding found-{@finding.name}" role="status">
        <strong>{verdict}</strong>" {reason}"
      </p>
    } else {
      <ReadingList readings={@readings}/>
    }
  </div>
}

// A button that's `disabled` would drop the focus. `start_trial` ignores a press during a test.
view MovementButton(movement: Movement, place: Place) {
  live trial = console.floor.trial
  live is_under_way = @trial?.work == :testing(movement) and console.floor.is_under_test(place)

  <button
    data-movement={movement.name}
    data-tip={purpose(movement)}
    data-tip-side="top"
    aria-disabled={@trial is not none}
    class.under-way={@is_under_way}
    on.click={console.start_trial(movement, place)}
  >
    <strong>{movement.title}</strong>
    if @trial is none {
      <span class="price">{words.price(costs.of_movement(console.floor, movement, place))}</span>
    } else if @is_under_way and console.test_costs.last() is some(quoted) {
      <span class="price">{words.price(quoted)}</span>
    }
  </button>
}
