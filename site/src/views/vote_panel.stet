// The vote that the controller is about to hold, and its one setting.
import ../console
import ../rules/controller { most_ignored }

fn outcome(count: Int, ignored: Int, change: Int) -> Text {
  if change > 0 { return "The pressure will rise by {change} Pa." }
  if change < 0 { return "The pressure will fall by {-change} Pa." }
  if count > ignored {
    "The fan is at its highest pressure."
  } else {
    "The fan is at its lowest pressure."
  }
}

pub view VotePanel() {
  live settings = console.floor.controller
  live count = console.floor.counted_requests()

  <section class="panel vote">
    <header>
      <h2>"This minute's vote"</h2>
      <p class="tally">"{@count.with_noun("request")}, ignoring {@settings.ignored}"</p>
    </header>
    <div class="tokens" aria-hidden="true">
      for slot in 0..@settings.ignored { <span class="token" class.ignored={slot < @count}></span> }
      <span class="threshold"></span>
      for extra in 0..max(@count - @settings.ignored, 0) { <span class="token heard"></span> }
    </div>
    <p class="outcome" class.raising={@count > @settings.ignored}>
      {outcome(@count, @settings.ignored, @settings.pressure_after(@count) - @settings.pressure)}
    </p>
    <label>
      "Requests to ignore"
      <input
        type="range"
        min="0"
        max={most_ignored}
        value={@settings.ignored}
        on.input={console.set_ignored(value)}
      />
    </label>
  </section>
}
