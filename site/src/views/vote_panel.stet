// The vote that the controller is about to hold, and its two settings.
import ../console
import ../rules/controller { Controller, least_pressure, most_ignored, most_lowest }
import ./slider { Slider }

fn outcome(settings: Controller, count: Int) -> Text {
  change = settings.pressure_after(count) - settings.pressure
  if change > 0 { return "The pressure will rise by {change} Pa." }
  if change < 0 { return "The pressure will fall by {-change} Pa." }
  if count > settings.ignored {
    "The fan is at its highest pressure."
  } else if settings.pressure < settings.lowest {
    "The fan is below its lowest pressure."
  } else {
    "The fan is at its lowest pressure."
  }
}

pub view VotePanel() {
  live settings = console.floor.controller
  live count = console.floor.counted_requests()

  <section class="panel vote">
    <header>
      <h2>"This minute's vote"</h2>
      <p class="tally">"{@count.with_noun("request")}, ignoring {@settings.ignored}"</p>
    </header>
    <div class="tokens" aria-hidden="true">
      for slot in 0..@settings.ignored { <span class="token" class.ignored={slot < @count}></span> }
      <span class="threshold"></span>
      for extra in 0..max(@count - @settings.ignored, 0) { <span class="token heard"></span> }
    </div>
    <p class="outcome" class.raising={@count > @settings.ignored}>{outcome(@settings, @count)}</p>
    <label>
      <span class="name">"Requests to ignore"</span>
      <Slider
        min="0"
        max={most_ignored}
        setting={@settings.ignored}
        on.slide={console.set_ignored(value)}
      />
    </label>
    <LowestPressure/>
  </section>
}

// A slider that's `disabled` couldn't have the focus. `set_lowest` ignores a move during a call.
view LowestPressure() {
  live lowest = console.floor.controller.lowest
  live is_unavailable = not console.activity.can_set_lowest()

  <label>
    <span class="name">"Lowest pressure " <strong class="lowest">"{@lowest} Pa"</strong></span>
    <Slider
      aria-label="Lowest pressure"
      aria-valuetext="{@lowest} Pa"
      aria-disabled={@is_unavailable}
      min={least_pressure}
      max={most_lowest}
      step="10"
      setting={@lowest}
      on.slide={console.set_lowest(value)}
    />
  </label>
  if @is_unavailable {
    <p class="hint">"The lowest pressure can't be changed during a call."</p>
  }
}
