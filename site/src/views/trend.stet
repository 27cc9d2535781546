// The last four hours of pressure, and under it the requests that each room sent.
import ../console
import ../rules/controller { most_pressure, most_requests }
import ../rules/places { Place }
import ../rules/session { Sample, history_minutes }
import ../words

// The drawing is stretched to any width, with a unit across for each minute. Heights are in pixels.
const pressure_height = 120
const lanes_top = 148
const lane_height = 13
const height = 304

fn y_of(pressure: Int) -> F64 {
  F64((most_pressure - pressure) * pressure_height) / F64(most_pressure)
}

fn lane_of(place: Place) -> Int { lanes_top + Int(place) * lane_height + lane_height / 2 }

fn points(pressures: [Int]) -> List<Text> {
  List.filled_by(pressures.size, x => "{x},{y_of(pressures[x])}")
}

// A path with a stroke for each spell in which a room sent just so many requests. A sample's vote
// was held in the minute before it.
fn spells(history: [Sample], place: Place, requests: Int) -> Text {
  var path = ""
  var is_in_spell = false
  for x in 1..=history.size {
    is_asking = history.get(x)?.requests_from(place) == requests
    if is_asking and not is_in_spell { path.add("M{x - 1} 0") }
    if is_in_spell and not is_asking { path.add("H{x - 1}") }
    is_in_spell = is_asking
  }

  path
}

pub view Trend() {
  live history = console.session.history

  <section class="panel trend">
    <header>
      <h2>"Pressure, and who asked for it"</h2>
      <p class="hint key">
        <span class="actual">"This floor"</span><span class="twin">"A sound floor"</span>
      </p>
    </header>
    <div class="frame">
      <svg
        class="chart"
        height={height}
        role="img"
        aria-label="Pressure and requests over four hours"
      >
        <Axes start={@history[0].minute}/>
        <svg viewBox="0 0 {history_minutes} {height}" preserveAspectRatio="none">
          <Pressures history={@history}/>
          for place in Place.all {
            <g transform="translate(0 {lane_of(place)})" data-lane={place.name}>
              for count in 1..=most_requests {
                <path
                  class="spell"
                  d={spells(@history, place, count)}
                  stroke-width={4 * count - 1}
                />
              }
            </g>
          }
        </svg>
      </svg>
    </div>
  </section>
}

view Pressures(history: List<Sample>) {
  actual = points(history.map(sample => sample.pressure))
  twin = points(history.map(sample => sample.twin_pressure))
  lower = points(history.map(sample => min(sample.pressure, sample.twin_pressure)))

  <polygon class="waste" points={(actual + lower.reversed()).join(" ")}/>
  <polyline class="reference" points={twin.join(" ")}/>
  <polyline class="pressure" points={actual.join(" ")}/>
}

view Axes(start: Int) {
  for pressure in [0, 200, 400] {
    <line class="grid-line" x2="100%" y1={y_of(pressure)} y2={y_of(pressure)}/>
    <text x="-8" y={y_of(pressure) + 4.0} text-anchor="end">"{pressure} Pa"</text>
  }
  for minute in start.round_up(60)..=start + history_minutes by 60 {
    x = F64(minute - start) * 100.0 / F64(history_minutes)
    <line class="grid-line" x1="{x}%" x2="{x}%" y2={pressure_height + 4}/>
    <text class="hour" x="{x}%" y={pressure_height + 18} text-anchor="middle">
      {words.time_of_day(minute)}
    </text>
  }
  for place in Place.all {
    <line class="grid-line" x2="100%" y1={lane_of(place)} y2={lane_of(place)}/>
    <text x="-8" y={lane_of(place) + 4} text-anchor="end" class.chosen={console.selected == place}>
      {place.title}
    </text>
  }
}
