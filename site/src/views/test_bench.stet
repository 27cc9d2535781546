// The tests for one room, with their costs and what they've found.
import ../console
import ../rules/costs
import ../rules/findings { Finding }
import ../rules/places { Place }
import ../rules/work { DamperTest }
import ../words
import ./response_curve { ReadingList, ResponseCurve }

table purpose(test: DamperTest) -> Str {
  :close    => "Holds the damper at its minimum for 5 minutes."
  :open     => "Holds the damper wide open for 5 minutes."
  :sweep    => "Steps the damper from its minimum to wide open in 10 minutes."
  :open_all => "Opens every damper on the floor for 5 minutes, and reads all twelve rooms."
}

table wording(finding: Finding) -> (Str, Str) {
  :untested      => ("Not tested yet.", "Move the damper, and see whether the air follows the line.")
  :normal_so_far => ("Normal so far.", "The blade could be stuck just there, so try the other end.")
  :restricted    => ("Too little air.", "It's the damper or the duct. The other end will tell which.")
  :stuck         => ("The damper is stuck.", "The air doesn't follow what the damper is told.")
  :crushed       => ("The duct is crushed.", "The air follows the damper, but levels off too low.")
  :sound         => ("Damper and duct are sound.", "If the room stays warm, look for a source of heat.")
}

pub view TestBench(place: Place) {
  live readings = console.session.readings_of(place)
  live finding = findings.judge(@readings)

  <div class="part">
    <h3>"Test its damper"</h3>
    <div class="damper-tests">
      for test in DamperTest.all { <TestButton test={test} place={place}/> }
    </div>
    <p class="hint progress">
      if console.floor.work is some(work) and work.kind == :repairing {
        "Tests have to wait for the repair."
      } else if console.floor.work is some(work) {
        target = if work.kind == :testing(:open_all) { "every room" } else { work.place.title }
        "Testing {target}: {work.minutes_left()} min left."
      } else {
        "Prices are the fan's energy over the next {costs.test_price_minutes} minutes."
      }
    </p>
    <ResponseCurve readings={@readings} minimum={place.minimum}/>
    if console.activity.shows_findings() {
      (verdict, reason) = wording(@finding)
      <p class="finding found-{@finding.name}" role="status">
        <strong>{verdict}</strong>" {reason}"
      </p>
    } else {
      <ReadingList readings={@readings}/>
    }
  </div>
}

// A button that's `disabled` would drop the focus. `start_test` ignores a press during a test.
view TestButton(test: DamperTest, place: Place) {
  live work = console.floor.work
  live is_under_way = @work?.kind == :testing(test) and console.floor.is_under_test(place)

  <button
    data-damper-test={test.name}
    data-tip={purpose(test)}
    data-tip-side="top"
    aria-disabled={@work is not none}
    class.under-way={@is_under_way}
    on.click={console.start_test(test, place)}
  >
    <strong>{test.title}</strong>
    if @work is none {
      <span class="price">{words.price(costs.of_test(console.floor, test, place))}</span>
    } else if @is_under_way and console.test_costs.last() is some(quoted) {
      <span class="price">{words.price(quoted)}</span>
    }
  </button>
}
