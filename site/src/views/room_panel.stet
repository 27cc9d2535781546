// The chosen room's readings, and what can be done to it.
import ../console
import ../rules/airflow { liters }
import ../rules/places { Place }
import ../words
import ./diagnosis { Diagnosis }
import ./fault_picker { FaultPicker }
import ./repairs { Repairs }
import ./test_bench { TestBench }

pub view RoomPanel(place: Place) {
  live room = console.floor.room(place)

  <section class="panel room-panel comfort-{@room.comfort().name}" aria-label="The chosen room">
    <header>
      <h2 id="room-title">{place.title}</h2>
      <p class="comfort">
        "{words.degrees(@room.temperature)} °C · {words.feeling(@room.comfort())}"
      </p>
    </header>
    <dl>
      <Reading label="Air" note="wants {liters(@room.wanted())}">
        "{liters(console.floor.flow_to(place))} L/s"
      </Reading>
      <Reading label="Damper told" note="minimum {place.minimum}%">"{@room.command}%"</Reading>
      <Reading
        label="Requests"
        note={if console.floor.is_excluded(place) { "not counted" } else { "counted" }}
      >
        "{console.floor.requests_from(place)}"
      </Reading>
    </dl>
    <label>
      <input
        type="checkbox"
        role="switch"
        checked={console.floor.is_excluded(place)}
        on.change={console.toggle_excluded(place)}
      />
      "Exclude from the vote"
    </label>
    match console.activity {
      :free_play(_) => <FaultPicker place={place}/>
      :mystery(mystery, _) => <Diagnosis place={place} wrong_guesses={mystery.wrong_guesses}/>
      :service_call(call) => <Repairs place={place} call={call}/>
    }
    <TestBench place={place}/>
  </section>
}

view Reading(label: Str, note: Str, children: view()) {
  <div>
    <dt class="hint">{label}</dt><dd class="value">children()</dd><dd class="hint">{note}</dd>
  </div>
}
